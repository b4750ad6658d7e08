import test_tabs { css, open_tab, wait }
import ./helpers { frequency }

with test_tabs

test "a press on the long scale tunes at once, and then settles on a station that's close" {
  set_time_limit(120s)
  (khz, pressed, settled) = each((6183.0, "6,183.0", "6,181.0"), (6185.0, "6,185.0", "6,185.0"))
  tab = open_tab("/")
  tab.set_frame_rate(5)
  tab.resize(1280, 800)
  (face, slider) = (tab.bounding_box(css(".face")), tab.bounding_box("Tuning"))
  x = face.x + face.width * (khz - 6000.0) / 300.0
  tab.point_at("Tuning", x - slider.x, slider.height / 2.0)
  tab.pointer_down()
  expect frequency(tab) == pressed
  tab.pointer_up()
  wait(2s)
  expect frequency(tab) == settled
}

test "the meter rises on a station, and falls between two" {
  set_time_limit(120s)
  tab = open_tab("/")
  tab.type("Tuning", "6012000")
  expect tab.attribute(css(".meter"), "aria-label") == "Signal 8 of 9"  // It is in a slight fade.
  tab.type("Tuning", "6035000")
  expect tab.attribute(css(".meter"), "aria-label") == "Signal 0 of 9"
}

test "the meter's needle stays clear of its word" {
  set_time_limit(120s)
  tab = open_tab("/")
  word = tab.bounding_box(css(".meter .word"))
  for hz in 6_012_000..=6_016_000 by 500 {
    tab.type("Tuning", "{hz}")
    needle = tab.bounding_box(css(".meter .pointer"))
    expect needle.y + needle.height <= word.y
      or needle.x + needle.width <= word.x
      or word.x + word.width <= needle.x
  }
}
