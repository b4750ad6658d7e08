import test_tabs { BrowserTab, css, wait }
import ./helpers { frequency, open_on_phone }

with test_tabs

const picture = ".glass"
const long_scale = ".whole-band"

fn has_scrolled(tab: BrowserTab) -> Bool { tab.bounding_box(css(".masthead")).y < 0.0 }

fn swipe(tab: BrowserTab, part: Str, x: F64, y: F64, right: F64, up: F64) {
  tab.finger_down(css(part), x, y)
  tab.finger_move(css(part), x + right, y - up)
  tab.finger_up()
}

test "a scroll that begins on the picture costs neither the station nor a note" {
  set_time_limit(240s)
  (right, before) = each((15.0, 0s), (-15.0, 0s), (130.0, 0s), (15.0, 13s))
  tab = open_on_phone()
  tab.set_frame_rate(1)
  wait(before)
  swipe(tab, picture, 100.0, 300.0, right, 300.0)
  wait(17s - before)
  expect has_scrolled(tab) and frequency(tab) == "6,165.0"
  expect tab.texts(css(".notepad h2")) == ["Whose tune was that?"]
}

test "a scroll that begins on the long scale leaves the dial and its pointer alone" {
  set_time_limit(120s)
  tab = open_on_phone()
  swipe(tab, long_scale, 100.0, 25.0, 0.0, 120.0)
  wait(1s)
  expect has_scrolled(tab) and frequency(tab) == "6,165.0" and tab.value("Tuning") == "6165000"
}

test "a pinch whose first finger has slid a little keeps the station" {
  set_time_limit(120s)
  tab = open_on_phone()
  tab.finger_down(css(picture), 150.0, 150.0, finger: 1)
  tab.finger_move(css(picture), 162.0, 150.0, finger: 1)
  tab.finger_down(css(picture), 212.0, 150.0, finger: 2)
  tab.finger_move(css(picture), 362.0, 150.0, finger: 2)
  tab.finger_up(finger: 2)
  tab.finger_up(finger: 1)
  wait(1s)
  expect tab.texts(css(".scale > span")).has("6,165") and frequency(tab) == "6,165.0"
}

test "a finger's tap or sideways drag tunes, however short the drag" {
  set_time_limit(120s)

  // The picture has 3.07 px to a kHz, and the long scale 1.04, with 6,000 kHz at 28.8.
  (part, x, right, tuned) = each(
    (picture, 233.0, 0.0, "6,181.0"),
    (picture, 100.0, 95.0, "6,134.0"),
    (picture, 100.0, 14.0, "6,160.4"),
    (long_scale, 168.0, 0.0, "6,134.0"),
    (long_scale, 100.0, 116.0, "6,181.0"),
  )
  tab = open_on_phone()
  swipe(tab, part, x, 25.0, right, 0.0)
  wait(2s)
  expect not has_scrolled(tab) and frequency(tab) == tuned
}
