import test_tabs { BrowserTab, css, open_tab, wait }
import ../world/stations { stations }
import ./helpers {
  frequency, hear_first_tune, on_night, open_at, put_clock_forward, save_all_cards, save_cards,
}

with test_tabs

fn middle_green(tab: BrowserTab) -> Int {
  middle = tab.bounding_box(css(".globe")).width / 2.0
  tab.color_at(css(".globe canvas"), middle, middle).g
}

test "naming a station puts a pin where it is" {
  set_time_limit(120s)
  tab = hear_first_tune()
  expect tab.count(css(".pin")) == 0
  tab.click("It's Radio Karafuu")
  expect tab.texts(css(".pin text")) == ["KRF"]

  // Zanzibar is 33.1° from the middle of the path, to the south-southeast.
  expect tab.attribute(css(".pin"), "transform") == "translate(25.8 48.1)"
}

test "saved cards have their pins at the next visit, even for a station that's off the air" {
  set_time_limit(120s)
  tab = open_tab("/")
  save_cards(tab, ["BYU", "HLC"])
  tab.reload()
  expect tab.texts(css(".pin text")) == ["HLC", "BYU"]
}

test "the globe shows the open paths by night, and the sunlight that closes them" {
  set_time_limit(120s)
  tab = open_tab("/")
  wait(2s)
  expect middle_green(tab) < 100
  expect tab.count(css(".route")) == 12 and tab.count(css(".route.tuned")) == 1
  for _ in 0..14 { tab.click("Doze an hour") }
  wait(4s)
  expect middle_green(tab) > 140
  expect tab.count(css(".route")) == 5 and tab.count(css(".route.tuned")) == 0
}

test "the globe's sun follows the season" {
  set_time_limit(120s)
  tab = open_at(on_night(62, 19, 0))
  tab.type("Tuning", "6088000")  // The globe turns to the North Atlantic.
  wait(2s)
  expect middle_green(tab) < 100
  put_clock_forward(tab, 180 * ticks.per_day)
  wait(8s)
  expect middle_green(tab) > 140
}

test "the globe can be dragged round to its far side, and stays there" {
  set_time_limit(120s)
  tab = open_tab("/")
  expect tab.count(css(".home")) == 1
  tab.point_at(css(".globe"), 100.0, 100.0)
  tab.pointer_down()
  tab.point_at(css(".globe"), -400.0, 50.0)
  wait(100ms)
  tab.pointer_up()
  wait(2s)
  expect tab.count(css(".home")) == 0
}

test "the arrows turn the globe to a pin on its far side, and leave the dial alone" {
  set_time_limit(120s)
  tab = open_tab("/")
  tab.set_frame_rate(5)
  save_cards(tab, ["FRG"])
  wait(2s)
  expect tab.count(css(".pin")) == 0
  tab.focus(css(".globe"))
  for _ in 0..12 { tab.press("left") }
  expect tab.texts(css(".pin text")) == ["FRG"]
  expect frequency(tab) == "6,165.0"
}

test "the keyboard alone can reach the globe, and turn it to every pin and to both poles" {
  set_time_limit(240s)
  tab = open_tab("/")
  tab.set_frame_rate(1)
  save_all_cards(tab)
  tab.press_in("Power", "tab")
  expect tab.is_focused(css(".globe"))

  // Between them, the views from the two poles show the whole world.
  var seen = Set<Text>()
  for (key, shows_home) in [("up", true), ("down", false)] {
    for _ in 0..15 { tab.press(key) }
    wait(1s)
    expect tab.count(css(".home")) == if shows_home { 1 } else { 0 }
    for call_sign in tab.texts(css(".pin text")) { seen.add(call_sign) }
  }

  expect stations.all(station => seen.has(station.call_sign) or station.km() <= 1000)
}

test "no label lies over another, or over You, however the globe is turned" {
  set_time_limit(240s)
  tab = open_tab("/")
  tab.set_frame_rate(1)
  if each(false, true) { tab.resize(360, 640) }
  save_all_cards(tab)
  tab.focus(css(".globe"))
  for key in ["left", "down", "right", "right", "right", "up"] {
    for _ in 0..3 { tab.press(key) }
    names = tab.texts(css(".globe text"))
    expect names.has("You") == (tab.count(css(".home")) == 1)
    boxes = names.map(name => tab.bounding_box(css(".globe text", text: name)))
    for i, a in boxes {
      for b in boxes[..i] {
        expect a.x + a.width <= b.x
          or b.x + b.width <= a.x
          or a.y + a.height <= b.y
          or b.y + b.height <= a.y
      }
    }
  }
}
