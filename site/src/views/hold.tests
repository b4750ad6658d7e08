// Holding the dial, looking around, and letting go.
import test_tabs { BrowserTab, css, open_tab, wait }
import ./helpers {
  click_picture, clock, frequency, is_held, is_owed, middle_of, news, on_night, open_at,
  open_switched_on, open_with_cards, picture_x, point_at_picture, stamps_shown,
}

with test_tabs

fn drag(tab: BrowserTab, from: F64, to: F64) {
  point_at_picture(tab, from)
  tab.pointer_down()
  point_at_picture(tab, to)
  tab.pointer_up()
}

// Drags the picture to and fro, by a part of its width, without lifting.
fn look_around(tab: BrowserTab, by: F64, seconds: Int) {
  width = tab.bounding_box(css(".glass")).width
  tab.point_at(css(".glass"), 0.2 * width, 100.0)
  tab.pointer_down()
  for _ in 0..seconds {
    for across in [0.2 + by, 0.2] {
      tab.point_at(css(".glass"), across * width, 100.0)
      wait(500ms)
    }
  }

  tab.pointer_up()
}

// The lit window has these ends, in kHz, and the picture's scale and needle agree with it.
fn expect_view(tab: BrowserTab, low: F64, high: F64, needle: F64) {
  (lit, face) = (tab.bounding_box(css(".window")), tab.bounding_box(css(".face")))
  expect (6000.0 + 300.0 * (lit.x - face.x) / face.width).is_near(low, 0.2)
  expect (300.0 * lit.width / face.width).is_near(high - low, 0.2)
  mark = tab.texts(css(".scale > span"))[0].replace(",", "").to_float() else panic("it's a number")
  expect middle_of(tab, ".scale > span:first-of-type", ".glass")
    .is_near((mark - low) / (high - low), 0.002)
  expect middle_of(tab, ".glass > .needle", ".glass").is_near(needle, 0.002)
}

fn is_needle_in_middle(tab: BrowserTab) -> Bool {
  middle_of(tab, ".needle", ".glass").is_near(0.5, 0.002)
}

fn hold_with_moths_card() -> BrowserTab {
  tab = open_with_cards(on_night(1, 21, 14), ["MTH"], frame_rate: 5)
  tab.click("Hold the dial")
  tab.scroll_by(css(".glass"), -200.0, 0.0)
  expect not is_needle_in_middle(tab)
  tab
}

test "nothing tunes a held dial, either then or once it's let go" {
  set_time_limit(120s)
  tab = open_switched_on()
  tuners = ["Previous station", "Next station", "Tuning"]
  tab.click("Hold the dial")
  expect is_held(tab) and tuners.all(it => tab.is_disabled(it))
  click_picture(tab, 76.0 / 120.0)  // The Moth Lantern.
  for key in ["right", "shift+right", "left", "left", "shift+left"] { tab.press(key) }

  // A test can't aim at a disabled control, so it aims at that part of the set.
  set = tab.bounding_box(css(".set"))
  for box in tuners.map(it => tab.bounding_box(it)) {
    tab.point_at(css(".set"), box.x - set.x + 16.0, box.y - set.y + 16.0)
    tab.pointer_down()
    tab.pointer_up()
  }

  wait(400ms)
  expect frequency(tab) == "6,165.0"
  tab.click("Hold the dial")
  wait(2s)
  expect frequency(tab) == "6,165.0"
  expect not is_held(tab) and not tuners.any(it => tab.is_disabled(it))
  click_picture(tab, 76.0 / 120.0)
  wait(2s)
  expect frequency(tab) == "6,181.0"
}

test "H stops a glide for good, and lets go again though it has disabled what had the focus" {
  set_time_limit(120s)
  tab = open_tab("/")
  tab.press_in("Next station", "enter")
  wait(200ms)
  tab.press("h")
  caught = frequency(tab)
  expect is_held(tab) and "6,165.0" < caught < "6,181.0"
  expect tab.has_text(css(".notepad"), "Let go of the dial, and click a bright thread")
  wait(200ms)
  tab.press("h")
  wait(1s)
  expect not is_held(tab) and frequency(tab) == caught
  expect tab.has_text(css(".notepad"), "Click a bright thread")
}

test "H that's kept down counts as one press" {
  set_time_limit(120s)
  tab = open_tab("/")
  tab.key_down("h")
  tab.key_repeat("h")
  tab.key_up("h")
  expect is_held(tab)
}

test "the hold outlasts the switch and a practice tune, but not a reload, and is one tab's alone" {
  set_time_limit(120s)
  tab = open_switched_on()
  tab.click("Hold the dial")
  for button in ["Power", "Power", "Play the tune of Skerry Light", "Doze an hour"] {
    tab.click(button)
    wait(200ms)
    expect is_held(tab)
  }

  expect not is_held(open_tab("/")) and is_held(tab)
  tab.reload()
  expect not is_held(tab)
}

test "a drag slides a held picture and its needle, and letting go brings them back" {
  set_time_limit(120s)
  tab = open_switched_on()
  tab.click("Hold the dial")
  drag(tab, 0.75, 0.5)
  wait(2s)
  expect_view(tab, 6135.0, 6255.0, 0.25)
  expect frequency(tab) == "6,165.0" and tab.count(css(".strip")) == 0

  // Meridian Standard.
  expect tab.color_at(css(".waterfall"), picture_x(tab, 0.125), 200.0).r > 200
  tab.click("Hold the dial")
  wait(1400ms)
  expect_view(tab, 6105.0, 6225.0, 0.5)
  expect frequency(tab) == "6,165.0"
  drag(tab, 0.75, 0.5)
  expect frequency(tab) == "6,195.0"
}

test "a held picture zooms about its middle, and keeps that zoom when it's let go" {
  set_time_limit(120s)
  tab = open_switched_on()
  tab.press("h")
  drag(tab, 0.5, 5.0 / 12.0)
  tab.click("Zoom in")
  expect_view(tab, 6145.0, 6205.0, 1.0 / 3.0)
  tab.press("h")
  wait(1400ms)
  expect_view(tab, 6135.0, 6195.0, 0.5)
  expect frequency(tab) == "6,165.0"
}

test "a sideways scroll slides a held picture, and the wheel, a pinch and the keys zoom about its middle" {
  set_time_limit(120s)
  tab = open_switched_on()
  tab.press("h")
  tab.scroll_by(css(".glass"), picture_x(tab, 16.0 / 120.0), 0.0)
  expect_view(tab, 6121.0, 6241.0, 44.0 / 120.0)
  tab.finger_down(css(".glass"), 200.0, 100.0, finger: 1)
  tab.finger_down(css(".glass"), 300.0, 100.0, finger: 2)
  tab.finger_move(css(".glass"), 400.0, 100.0, finger: 2)
  tab.finger_up(finger: 2)
  tab.finger_up(finger: 1)
  expect_view(tab, 6151.0, 6211.0, 14.0 / 60.0)
  tab.press("o")
  expect_view(tab, 6121.0, 6241.0, 44.0 / 120.0)
  point_at_picture(tab, 0.9)
  tab.scroll_by(css(".glass"), 0.0, -100.0)
  expect tab.bounding_box(css(".window")).width < tab.bounding_box(css(".face")).width * 0.38
  expect middle_of(tab, ".window", ".face").is_near(181.0 / 300.0, 0.002)
  expect frequency(tab) == "6,165.0"
}

test "with the dial held and all of the band shown, a drag moves nothing" {
  set_time_limit(120s)
  tab = open_switched_on()
  tab.click("Hold the dial")
  tab.click("Show all")
  for to in [0.9, 0.1] {
    drag(tab, 0.5, to)
    wait(1s)
    expect middle_of(tab, ".scale > span:first-of-type", ".glass").is_near(10.0 / 320.0, 0.002)
    expect middle_of(tab, ".needle", ".glass").is_near(175.0 / 320.0, 0.002)
    expect frequency(tab) == "6,165.0"
  }
}

test "a station that's slid out of the picture stays in a strip on that side, and on the other instruments" {
  set_time_limit(120s)
  (from, to, end) = each((0.95, 0.05, 6300.0), (0.05, 0.95, 6000.0))
  tab = open_switched_on()
  tab.type("Tuning", "6150000")  // Meridian Standard.
  tab.click("Hold the dial")
  instruments = (tab.attribute(css(".meter"), "aria-label"), tab.texts(css(".notepad")))
  route = tab.attribute(css(".route.tuned"), "d")
  for _ in 0..2 { drag(tab, from, to) }
  expect (tab.attribute(css(".meter"), "aria-label"), tab.texts(css(".notepad"))) == instruments
  expect tab.attribute(css(".route.tuned"), "d") == route
  expect middle_of(tab, ".glass > .needle", ".glass").is_near(0.5 + (6150.0 - end) / 120.0, 0.002)
  expect middle_of(tab, ".strip", ".glass").is_near(to, 0.01)
  expect tab.texts(css(".strip")) == ["6,150.0"]
  wait(400ms)
  width = tab.bounding_box(css(".strip")).width
  for y in [5.0, 200.0] {
    expect tab.color_at(css(".strip canvas"), width / 2.0, y).r > 200
    expect tab.color_at(css(".strip canvas"), 3.0, y).r < 70
  }

  tab.click("Hold the dial")
  wait(1400ms)
  expect_view(tab, 6090.0, 6210.0, 0.5)
  expect tab.count(css(".strip")) == 0
}

test "the picture slides back gradually, and stays where it is if the dial is held again" {
  set_time_limit(120s)
  tab = open_tab("/")
  tab.press("h")
  drag(tab, 0.7, 0.3)
  tab.press("h")
  wait(200ms)
  tab.press("h")
  caught = middle_of(tab, ".needle", ".glass")
  expect 0.2 < caught < 0.4
  wait(1s)
  expect middle_of(tab, ".needle", ".glass") == caught
  tab.press("h")
  wait(1s)
  expect_view(tab, 6105.0, 6225.0, 0.5)
  expect tab.value("Tuning") == "6165000"
}

type Touch = press | drag | drag_begun_free

test "letting go before a press or a drag has ended doesn't retune" {
  set_time_limit(120s)
  touch = each(Touch.press, Touch.drag, Touch.drag_begun_free)
  tab = open_switched_on()
  tab.type("Tuning", "6165400")  // The end of a drag would settle on 6,165.0 from here.
  if touch != :drag_begun_free { tab.press("h") }
  point_at_picture(tab, 0.63)
  tab.pointer_down()
  if touch == :drag_begun_free { tab.press("h") }
  if touch != :press { point_at_picture(tab, 0.5) }
  tab.press("h")
  if touch != :press { point_at_picture(tab, 0.4) }
  tab.pointer_up()
  wait(1400ms)
  expect not is_held(tab) and frequency(tab) == "6,165.4"
}

test "holding, looking around and letting go don't interrupt a practice tune" {
  set_time_limit(120s)
  tab = open_switched_on()
  tune = "Play the tune of Radio Karafuu"
  tab.click(tune)
  tab.press("h")
  drag(tab, 0.9, 0.1)
  for key in ["i", "right", "h"] { tab.press(key) }
  wait(1400ms)
  expect tab.attribute(tune, "aria-pressed") == "true"
  tab.press("right")
  expect tab.attribute(tune, "aria-pressed") == "false"
}

test "Wake me lets go of the dial only for a station that has sent its card" {
  set_time_limit(120s)
  tab = hold_with_moths_card()
  tab.click("Wake me for Radio Frangipani")
  wait(3s)
  expect clock(tab) == ["22 October, autumn", "Night 1", "04:36"]
  expect is_held(tab) and frequency(tab) == "6,165.0"
  tab.click("Wake me for The Moth Lantern")
  expect not is_held(tab) and frequency(tab) == "6,181.0"
  expect is_needle_in_middle(tab)
}

test "a frequency button lets go of the dial, and tunes it" {
  set_time_limit(120s)
  tab = hold_with_moths_card()
  tab.click("Tune to The Moth Lantern")
  wait(2s)
  expect not is_held(tab) and frequency(tab) == "6,181.0"
  expect is_needle_in_middle(tab)
}

test "looking around with the dial held costs neither the card nor a stamp" {
  set_time_limit(240s)
  tab = open_at(on_night(1, 21, 19))
  tab.set_frame_rate(2)
  tab.click("Switch on and listen")
  tab.click("Hold the dial")
  look_around(tab, 0.1, 8)
  tab.click("It's Radio Karafuu")
  expect stamps_shown(tab, "dialog") == ["Autumn"]
  tab.click("Keep listening")
  tab.double_click("Sleep a month")
  wait(3100ms)
  expect is_held(tab) and is_owed(tab)

  // This time the needle keeps leaving the picture.
  tab.click("Skip the wait")
  look_around(tab, 0.7, 8)
  expect news(tab) == ["New stamp: winter, from Radio Karafuu."]
  expect is_held(tab) and tab.value("Tuning") == "6165000"
}
