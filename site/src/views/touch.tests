import test_tabs { BrowserTab, css, wait }
import ./helpers { frequency, heading, open_on_phone }

with test_tabs

const picture = ".glass"
const long_scale = ".whole-band"

fn has_scrolled(tab: BrowserTab) -> Bool { tab.bounding_box(css(".masthead")).y < 0.0 }

fn swipe(tab: BrowserTab, part: Str, x: F64, y: F64, right: F64, up: F64) {
  tab.finger_down(css(part), x, y)
  tab.finger_move(css(part), x + right, y - up)
  tab.finger_up()
}

test "a scroll that begins on the picture costs neither the station nor a note" {
  set_time_limit(240s)
  (right, before) = each((15.0, 0s), (-15.0, 0s), (130.0, 0s), (15.0, 13s))
  tab = open_on_phone()
  tab.set_frame_rate(1)
  wait(before)
  swipe(tab, picture, 100.0, 300.0, right, 300.0)
  wait(17s - before)
  expect has_scrolled(tab) and frequency(tab) == "6,165.0"
  expect heading(tab) == "Whose tune was that?"
}

test "a scroll that begins on the long scale leaves the dial and its pointer alone" {
  set_time_limit(120s)
  tab = open_on_phone()
  swipe(tab, long_scale, 100.0, 25.0, 0.0, 120.0)
  wait(1s)
  expect has_scrolled(tab) and frequency(tab) == "6,165.0" and tab.value("Tuning") == "6165000"
}

test "a pinch whose first finger has slid a little keeps the station" {
  set_time_limit(120s)
  tab = open_on_phone()
  tab.finger_down(css(picture), 150.0, 150.0, finger: 1)
  tab.finger_move(css(picture), 162.0, 150.0, finger: 1)
  tab.finger_down(css(picture), 212.0, 150.0, finger: 2)
  tab.finger_move(css(picture), 362.0, 150.0, finger: 2)
  tab.finger_up(finger: 2)
  tab.finger_up(finger: 1)
  wait(1s)
  expect tab.texts(css(".scale > span")).has("6,165") and frequency(tab) == "6,165.0"
}

test "a finger's tap or sideways drag tunes, however short the drag" {
  set_time_limit(120s)

  // The picture has 3.07 px to a kHz, and the long scale 1.04, with 6,000 kHz at 28.8.
  (part, x, right, tuned) = each(
    (picture, 233.0, 0.0, "6,181.0"),
    (picture, 100.0, 95.0, "6,134.0"),
    (picture, 100.0, 14.0, "6,160.4"),
    (long_scale, 168.0, 0.0, "6,134.0"),
    (long_scale, 100.0, 116.0, "6,181.0"),
  )
  tab = open_on_phone()
  swipe(tab, part, x, 25.0, right, 0.0)
  wait(2s)
  expect not has_scrolled(tab) and frequency(tab) == tuned
}

test "the volume follows a tap as it lifts, and a drag as it goes" {
  set_time_limit(120s)
  tab = open_on_phone()
  box = tab.bounding_box("Volume")
  tab.finger_down("Volume", 1.0, box.height / 2.0)
  expect tab.value("Volume") == "70"
  tab.finger_up()
  expect tab.value("Volume") == "0"
  tab.finger_down("Volume", 1.0, box.height / 2.0)
  tab.finger_move("Volume", box.width - 1.0, box.height / 2.0)
  expect tab.value("Volume") == "100" and frequency(tab) == "6,165.0"
}

fn settings(tab: BrowserTab) -> List<Text> {
  [frequency(tab), tab.value("Tuning"), tab.value("Volume")]
}

// Any turn of the dial stops a practice tune, even one that's undone before anybody looks.
const tune = "Play the tune of Radio Marram"

// The parts of the set that a finger can move, and a point in each.
const parts = [
  (picture, 150.0, 150.0),
  (long_scale, 150.0, 25.0),
  ("[aria-label=Volume]", 20.0, 8.0),
]

fn open_with_practice_tune() -> BrowserTab {
  tab = open_on_phone()
  tab.click(tune)
  tab
}

fn scroll_to_top(tab: BrowserTab) {
  tab.focus("Doze an hour")
  tab.scroll_by(css(".dozes"), 0.0, -500.0)
  expect not has_scrolled(tab)
}

test "no scroll moves any control for a moment, wherever it begins and however it leans" {
  set_time_limit(240s)
  (part, x, y) = parts[each(0..parts.size)]
  tab = open_with_practice_tune()
  before = settings(tab)
  for (wobble, right) in [(0.0, -95.0), (-9.0, -5.0), (9.0, 0.0), (4.0, 60.0), (0.0, 95.0)] {
    scroll_to_top(tab)
    tab.finger_down(css(part), x, y)
    tab.finger_move(css(part), x + wobble, y)
    expect settings(tab) == before
    tab.finger_move(css(part), x + right, y - 100.0)
    expect settings(tab) == before
    tab.finger_up()
    wait(200ms)
    expect has_scrolled(tab) and settings(tab) == before
  }

  expect tab.attribute(tune, "aria-pressed") == "true"
}

test "no pinch moves any control for a moment, wherever its fingers land" {
  set_time_limit(240s)
  places = parts[..] + [(".masthead", 100.0, 10.0)]
  ((first, x, y), slid) = (places[each(0..places.size)], each(-19.0, 0.0))
  tab = open_with_practice_tune()
  before = settings(tab)
  for (second, left, top) in places {
    scroll_to_top(tab)
    tab.finger_down(css(first), x, y, finger: 1)
    tab.finger_move(css(first), x + slid, y, finger: 1)
    tab.finger_down(css(second), left + 60.0, top, finger: 2)
    expect settings(tab) == before
    tab.finger_move(css(second), left + 120.0, top, finger: 2)
    tab.finger_move(css(first), x + 3.0 * slid, y, finger: 1)
    tab.finger_up(finger: 2)
    tab.finger_up(finger: 1)
    wait(200ms)
    expect settings(tab) == before
  }

  expect tab.attribute(tune, "aria-pressed") == "true"
}

test "a drag that the browser takes over is undone" {
  set_time_limit(120s)
  (part, x, y) = parts[each(0..parts.size)]
  tab = open_on_phone()
  before = settings(tab)
  tab.finger_down(css(part), x, y)
  tab.finger_move(css(part), x + 30.0, y)
  expect settings(tab) != before
  tab.cancel_touch()
  wait(1s)
  expect settings(tab) == before
}

test "a scroll doesn't stop a glide, or keep the keys from working a slider" {
  set_time_limit(120s)
  (part, x, y) = parts[each(0..parts.size)]
  tab = open_on_phone()
  tab.click("Next station")
  wait(200ms)
  swipe(tab, part, x, y, 15.0, 100.0)
  wait(2s)
  expect has_scrolled(tab) and frequency(tab) == "6,181.0"
  for slider in ["Tuning", "Volume"] { tab.press_in(slider, "home") }
  expect settings(tab) == ["6,000.0", "6000000", "0"]
}
