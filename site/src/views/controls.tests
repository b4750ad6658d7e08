import test_tabs { css, open_tab, wait }
import ./helpers { frequency }

with test_tabs

test "a press on the long scale tunes at once, and then settles on a station that's close" {
  set_time_limit(120s)
  (khz, pressed, settled) = each((6183.0, "6,183.0", "6,181.0"), (6185.0, "6,185.0", "6,185.0"))
  tab = open_tab("/")
  tab.set_frame_rate(5)
  tab.resize(1280, 800)
  (face, slider) = (tab.bounding_box(css(".face")), tab.bounding_box("Tuning"))
  x = face.x + face.width * (khz - 6000.0) / 300.0
  tab.point_at("Tuning", x - slider.x, slider.height / 2.0)
  tab.pointer_down()
  expect frequency(tab) == pressed
  tab.pointer_up()
  wait(2s)
  expect frequency(tab) == settled
}
