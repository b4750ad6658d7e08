import test_tabs { BrowserTab, css, open_tab, wait }
import ./helpers { frequency, is_held, middle_of, open_switched_on }

with test_tabs

// The x of a point that's this far across the picture, which at first shows 6,105 to 6,225 kHz.
fn x_at(tab: BrowserTab, across: F64) -> F64 { tab.bounding_box(css(".glass")).width * across }

fn point(tab: BrowserTab, across: F64) { tab.point_at(css(".glass"), x_at(tab, across), 100.0) }

test "dragging slides the band under the needle, and settles on a station that's close" {
  set_time_limit(120s)
  tab = open_tab("/")
  point(tab, 0.25)
  tab.pointer_down()
  point(tab, 0.505)
  expect frequency(tab) == "6,134.4"
  tab.pointer_up()
  wait(1s)
  expect frequency(tab) == "6,134.0"
  point(tab, 0.9)
  expect frequency(tab) == "6,134.0"
}

test "a click beside a signal tunes to it, unless a drag catches the dial on its way" {
  set_time_limit(120s)
  tab = open_tab("/")
  point(tab, 0.38)
  tab.pointer_down()
  tab.pointer_up()
  wait(1s)
  expect frequency(tab) == "6,150.0"
  tab.click("Next station")
  wait(100ms)
  tab.type("Tuning", "6020000")
  wait(1s)
  expect frequency(tab) == "6,020.0"
}

test "zooming changes the scale and keeps the station" {
  set_time_limit(120s)
  tab = open_tab("/")
  expect tab.texts(css(".scale > span")) == ["6,120", "6,140", "6,160", "6,180", "6,200", "6,220"]
  for _ in 0..3 { tab.click("Zoom in") }
  expect tab.texts(css(".scale > span"))[..2] == ["6,158", "6,160"]
  for _ in 0..9 { tab.scroll_by(css(".glass"), 0.0, -300.0) }
  expect tab.is_disabled("Zoom in")
  expect frequency(tab) == "6,165.0"
}

test "a lopsided pinch zooms without losing the station" {
  set_time_limit(120s)
  tab = open_tab("/")
  tab.finger_down(css(".glass"), 200.0, 100.0, finger: 1)
  tab.finger_down(css(".glass"), 300.0, 100.0, finger: 2)
  tab.finger_move(css(".glass"), 600.0, 100.0, finger: 2)
  tab.finger_up(finger: 2)
  tab.finger_move(css(".glass"), 230.0, 100.0, finger: 1)
  tab.finger_up(finger: 1)
  wait(1s)
  expect tab.texts(css(".scale > span")).has("6,165")
  expect frequency(tab) == "6,165.0"
}

test "seeking passes over stations that aren't coming through, and wraps round" {
  set_time_limit(120s)
  tab = open_tab("/")
  tab.click("Next station")
  tab.click("Next station")
  wait(1s)
  expect frequency(tab) == "6,238.0"
  tab.click("Next station")
  wait(1s)
  expect frequency(tab) == "6,012.0"
  tab.click("Previous station")
  wait(1s)
  expect frequency(tab) == "6,238.0"
}

test "a station is a bright line in the picture, which moves with the dial" {
  set_time_limit(120s)
  tab = open_tab("/")
  tab.type("Tuning", "6180000")
  wait(100ms)
  for y in [5.0, 300.0] {
    expect tab.color_at(css(".waterfall"), x_at(tab, 0.25), y).r > 200  // Meridian Standard.
    expect tab.color_at(css(".waterfall"), x_at(tab, 0.75), y).r < 70   // Bayou Midnight is closed.
  }
}

test "the meter rises on a station, and falls between two" {
  set_time_limit(120s)
  tab = open_tab("/")
  tab.type("Tuning", "6012000")
  expect tab.attribute(css(".meter"), "aria-label") == "Signal 8 of 9"  // It is in a slight fade.
  tab.type("Tuning", "6035000")
  expect tab.attribute(css(".meter"), "aria-label") == "Signal 0 of 9"
}

test "the meter's needle stays clear of its word" {
  set_time_limit(120s)
  tab = open_tab("/")
  word = tab.bounding_box(css(".meter .word"))
  for hz in 6_012_000..=6_016_000 by 500 {
    tab.type("Tuning", "{hz}")
    needle = tab.bounding_box(css(".meter .pointer"))
    expect needle.y + needle.height <= word.y
      or needle.x + needle.width <= word.x
      or word.x + word.width <= needle.x
  }
}

test "Show all shows every station, even from one end of the band" {
  set_time_limit(120s)
  tab = open_tab("/")
  tab.type("Tuning", "6300000")
  tab.click("Show all")
  expect tab.count(css(".tag")) == 12
}

test "Show all fills the picture with the band, and then a click or a drag moves the needle" {
  set_time_limit(120s)
  (end, across) = each(("6000000", 1.0 / 32.0), ("6300000", 31.0 / 32.0))
  tab = open_tab("/")
  tab.set_frame_rate(5)
  tab.type("Tuning", end)
  tab.click("Show all")
  wait(400ms)
  expect tab.value("Tuning") == end and middle_of(tab, ".needle", ".glass").is_near(across, 0.002)
  expect tab.texts(css(".scale > span")).size == 7
  expect tab.color_at(css(".waterfall"), x_at(tab, 0.5), 5.0).r > 200  // Meridian Standard.
  point(tab, 0.505)
  tab.pointer_down()
  tab.pointer_up()
  wait(2s)
  expect frequency(tab) == "6,150.0"
  tab.pointer_down()
  point(tab, 0.605)
  tab.pointer_up()
  wait(2s)
  expect frequency(tab) == "6,181.0"
  expect middle_of(tab, ".needle", ".glass").is_near(191.0 / 320.0, 0.002)
}

test "tags and the dial's markers stand at their stations' frequencies" {
  set_time_limit(120s)
  tab = open_tab("/")
  expect middle_of(tab, ".tag:first-of-type", ".glass").is_near(13.0 / 120.0, 0.002)    // 6,118 kHz
  expect middle_of(tab, ".face i:first-of-type", ".face").is_near(12.0 / 300.0, 0.002)  // 6,012 kHz
}

test "a station that has just opened is at the top of the picture, even after a pan" {
  set_time_limit(120s)
  tab = open_tab("/")
  for _ in 0..4 { tab.click("Doze an hour") }
  wait(3s)
  tab.type("Tuning", "6210000")
  wait(100ms)
  expect tab.color_at(css(".waterfall"), x_at(tab, 0.5), 5.0).r > 200
  expect tab.color_at(css(".waterfall"), x_at(tab, 0.5), 300.0).r < 70
}

fn click_picture(tab: BrowserTab, across: F64) {
  point(tab, across)
  tab.pointer_down()
  tab.pointer_up()
}

test "nothing tunes a held dial, either then or once it's let go" {
  set_time_limit(120s)
  tab = open_switched_on()
  tuners = ["Previous station", "Next station", "Tuning"]
  tab.click("Hold the dial")
  expect is_held(tab) and tuners.all(it => tab.is_disabled(it))
  click_picture(tab, 76.0 / 120.0)  // The Moth Lantern.
  for key in ["right", "shift+right", "left", "left", "shift+left"] { tab.press(key) }

  // A test can't aim at a disabled control, so it aims at that part of the set.
  set = tab.bounding_box(css(".set"))
  for box in tuners.map(it => tab.bounding_box(it)) {
    tab.point_at(css(".set"), box.x - set.x + 16.0, box.y - set.y + 16.0)
    tab.pointer_down()
    tab.pointer_up()
  }

  wait(400ms)
  expect frequency(tab) == "6,165.0"
  tab.click("Hold the dial")
  wait(2s)
  expect frequency(tab) == "6,165.0"
  expect not is_held(tab) and not tuners.any(it => tab.is_disabled(it))
  click_picture(tab, 76.0 / 120.0)
  wait(2s)
  expect frequency(tab) == "6,181.0"
}

test "H stops a glide for good, and lets go again though it has disabled what had the focus" {
  set_time_limit(120s)
  tab = open_tab("/")
  tab.press_in("Next station", "enter")
  wait(200ms)
  tab.press("h")
  caught = frequency(tab)
  expect is_held(tab) and "6,165.0" < caught < "6,181.0"
  expect tab.has_text(css(".notepad"), "Let go of the dial, and click a bright thread")
  wait(200ms)
  tab.press("h")
  wait(1s)
  expect not is_held(tab) and frequency(tab) == caught
  expect tab.has_text(css(".notepad"), "Click a bright thread")
}

test "H that's kept down counts as one press" {
  set_time_limit(120s)
  tab = open_tab("/")
  tab.key_down("h")
  tab.key_repeat("h")
  tab.key_up("h")
  expect is_held(tab)
}

test "the hold outlasts the switch and a practice tune, but not a reload, and is one tab's alone" {
  set_time_limit(120s)
  tab = open_switched_on()
  tab.click("Hold the dial")
  for button in ["Power", "Power", "Play the tune of Skerry Light", "Doze an hour"] {
    tab.click(button)
    wait(200ms)
    expect is_held(tab)
  }

  expect not is_held(open_tab("/")) and is_held(tab)
  tab.reload()
  expect not is_held(tab)
}

fn drag(tab: BrowserTab, from: F64, to: F64) {
  point(tab, from)
  tab.pointer_down()
  point(tab, to)
  tab.pointer_up()
}

// The lit window has these ends, in kHz, and the picture's scale and needle agree with it.
fn expect_view(tab: BrowserTab, low: F64, high: F64, needle: F64) {
  (lit, face) = (tab.bounding_box(css(".window")), tab.bounding_box(css(".face")))
  expect (6000.0 + 300.0 * (lit.x - face.x) / face.width).is_near(low, 0.2)
  expect (300.0 * lit.width / face.width).is_near(high - low, 0.2)
  mark = tab.texts(css(".scale > span"))[0].replace(",", "").to_float() else panic("it's a number")
  expect middle_of(tab, ".scale > span:first-of-type", ".glass")
    .is_near((mark - low) / (high - low), 0.002)
  expect middle_of(tab, ".glass > .needle", ".glass").is_near(needle, 0.002)
}

test "a drag slides a held picture and its needle, and letting go brings them back" {
  set_time_limit(120s)
  tab = open_switched_on()
  tab.click("Hold the dial")
  drag(tab, 0.75, 0.5)
  wait(2s)
  expect_view(tab, 6135.0, 6255.0, 0.25)
  expect frequency(tab) == "6,165.0" and tab.count(css(".strip")) == 0
  expect tab.color_at(css(".waterfall"), x_at(tab, 0.125), 200.0).r > 200  // Meridian Standard.
  tab.click("Hold the dial")
  wait(1400ms)
  expect_view(tab, 6105.0, 6225.0, 0.5)
  expect frequency(tab) == "6,165.0"
  drag(tab, 0.75, 0.5)
  expect frequency(tab) == "6,195.0"
}

test "a held picture zooms about its middle, and keeps that zoom when it's let go" {
  set_time_limit(120s)
  tab = open_switched_on()
  tab.press("h")
  drag(tab, 0.5, 5.0 / 12.0)
  tab.click("Zoom in")
  expect_view(tab, 6145.0, 6205.0, 1.0 / 3.0)
  tab.press("h")
  wait(1400ms)
  expect_view(tab, 6135.0, 6195.0, 0.5)
  expect frequency(tab) == "6,165.0"
}

test "a sideways scroll slides a held picture, and the wheel, a pinch and the keys zoom about its middle" {
  set_time_limit(120s)
  tab = open_switched_on()
  tab.press("h")
  tab.scroll_by(css(".glass"), x_at(tab, 16.0 / 120.0), 0.0)
  expect_view(tab, 6121.0, 6241.0, 44.0 / 120.0)
  tab.finger_down(css(".glass"), 200.0, 100.0, finger: 1)
  tab.finger_down(css(".glass"), 300.0, 100.0, finger: 2)
  tab.finger_move(css(".glass"), 400.0, 100.0, finger: 2)
  tab.finger_up(finger: 2)
  tab.finger_up(finger: 1)
  expect_view(tab, 6151.0, 6211.0, 14.0 / 60.0)
  tab.press("o")
  expect_view(tab, 6121.0, 6241.0, 44.0 / 120.0)
  point(tab, 0.9)
  tab.scroll_by(css(".glass"), 0.0, -100.0)
  expect tab.bounding_box(css(".window")).width < tab.bounding_box(css(".face")).width * 0.38
  expect middle_of(tab, ".window", ".face").is_near(181.0 / 300.0, 0.002)
  expect frequency(tab) == "6,165.0"
}

test "with the dial held and all of the band shown, a drag moves nothing" {
  set_time_limit(120s)
  tab = open_switched_on()
  tab.click("Hold the dial")
  tab.click("Show all")
  for to in [0.9, 0.1] {
    drag(tab, 0.5, to)
    wait(1s)
    expect middle_of(tab, ".scale > span:first-of-type", ".glass").is_near(10.0 / 320.0, 0.002)
    expect middle_of(tab, ".needle", ".glass").is_near(175.0 / 320.0, 0.002)
    expect frequency(tab) == "6,165.0"
  }
}

test "a station that's slid out of the picture stays in a strip on that side, and on the other instruments" {
  set_time_limit(120s)
  (from, to, end) = each((0.95, 0.05, 6300.0), (0.05, 0.95, 6000.0))
  tab = open_switched_on()
  tab.type("Tuning", "6150000")  // Meridian Standard.
  tab.click("Hold the dial")
  instruments = (tab.attribute(css(".meter"), "aria-label"), tab.texts(css(".notepad")))
  route = tab.attribute(css(".route.tuned"), "d")
  for _ in 0..2 { drag(tab, from, to) }
  expect (tab.attribute(css(".meter"), "aria-label"), tab.texts(css(".notepad"))) == instruments
  expect tab.attribute(css(".route.tuned"), "d") == route
  expect middle_of(tab, ".glass > .needle", ".glass").is_near(0.5 + (6150.0 - end) / 120.0, 0.002)
  expect middle_of(tab, ".strip", ".glass").is_near(to, 0.01)
  expect tab.texts(css(".strip")) == ["6,150.0"]
  wait(400ms)
  width = tab.bounding_box(css(".strip")).width
  for y in [5.0, 200.0] {
    expect tab.color_at(css(".strip canvas"), width / 2.0, y).r > 200
    expect tab.color_at(css(".strip canvas"), 3.0, y).r < 70
  }

  tab.click("Hold the dial")
  wait(1400ms)
  expect_view(tab, 6090.0, 6210.0, 0.5)
  expect tab.count(css(".strip")) == 0
}

test "the picture slides back gradually, and stays where it is if the dial is held again" {
  set_time_limit(120s)
  tab = open_tab("/")
  tab.press("h")
  drag(tab, 0.7, 0.3)
  tab.press("h")
  wait(200ms)
  tab.press("h")
  caught = middle_of(tab, ".needle", ".glass")
  expect 0.2 < caught < 0.4
  wait(1s)
  expect middle_of(tab, ".needle", ".glass") == caught
  tab.press("h")
  wait(1s)
  expect_view(tab, 6105.0, 6225.0, 0.5)
  expect tab.value("Tuning") == "6165000"
}

type Touch = press | drag | drag_begun_free

test "letting go before a press or a drag has ended doesn't retune" {
  set_time_limit(120s)
  touch = each(Touch.press, Touch.drag, Touch.drag_begun_free)
  tab = open_switched_on()
  tab.type("Tuning", "6165400")  // The end of a drag would settle on 6,165.0 from here.
  if touch != :drag_begun_free { tab.press("h") }
  point(tab, 0.63)
  tab.pointer_down()
  if touch == :drag_begun_free { tab.press("h") }
  if touch != :press { point(tab, 0.5) }
  tab.press("h")
  if touch != :press { point(tab, 0.4) }
  tab.pointer_up()
  wait(1400ms)
  expect not is_held(tab) and frequency(tab) == "6,165.4"
}

test "holding, looking around and letting go don't interrupt a practice tune" {
  set_time_limit(120s)
  tab = open_switched_on()
  tune = "Play the tune of Radio Karafuu"
  tab.click(tune)
  tab.press("h")
  drag(tab, 0.9, 0.1)
  for key in ["i", "right", "h"] { tab.press(key) }
  wait(1400ms)
  expect tab.attribute(tune, "aria-pressed") == "true"
  tab.press("right")
  expect tab.attribute(tune, "aria-pressed") == "false"
}
