import test_tabs { css, open_tab, wait }
import ./helpers { click_picture, frequency, middle_of, picture_x, point_at_picture }

with test_tabs

test "dragging slides the band under the needle, and settles on a station that's close" {
  set_time_limit(120s)
  tab = open_tab("/")
  point_at_picture(tab, 0.25)
  tab.pointer_down()
  point_at_picture(tab, 0.505)
  expect frequency(tab) == "6,134.4"
  tab.pointer_up()
  wait(1s)
  expect frequency(tab) == "6,134.0"
  point_at_picture(tab, 0.9)
  expect frequency(tab) == "6,134.0"
}

test "a click beside a signal tunes to it, unless a drag catches the dial on its way" {
  set_time_limit(120s)
  tab = open_tab("/")
  click_picture(tab, 0.38)
  wait(1s)
  expect frequency(tab) == "6,150.0"
  tab.click("Next station")
  wait(100ms)
  tab.type("Tuning", "6020000")
  wait(1s)
  expect frequency(tab) == "6,020.0"
}

test "zooming changes the scale and keeps the station" {
  set_time_limit(120s)
  tab = open_tab("/")
  expect tab.texts(css(".scale > span")) == ["6,120", "6,140", "6,160", "6,180", "6,200", "6,220"]
  for _ in 0..3 { tab.click("Zoom in") }
  expect tab.texts(css(".scale > span"))[..2] == ["6,158", "6,160"]
  for _ in 0..9 { tab.scroll_by(css(".glass"), 0.0, -300.0) }
  expect tab.is_disabled("Zoom in")
  expect frequency(tab) == "6,165.0"
}

test "a lopsided pinch zooms without losing the station" {
  set_time_limit(120s)
  tab = open_tab("/")
  tab.finger_down(css(".glass"), 200.0, 100.0, finger: 1)
  tab.finger_down(css(".glass"), 300.0, 100.0, finger: 2)
  tab.finger_move(css(".glass"), 600.0, 100.0, finger: 2)
  tab.finger_up(finger: 2)
  tab.finger_move(css(".glass"), 230.0, 100.0, finger: 1)
  tab.finger_up(finger: 1)
  wait(1s)
  expect tab.texts(css(".scale > span")).has("6,165")
  expect frequency(tab) == "6,165.0"
}

test "seeking passes over stations that aren't coming through, and wraps round" {
  set_time_limit(120s)
  tab = open_tab("/")
  tab.click("Next station")
  tab.click("Next station")
  wait(1s)
  expect frequency(tab) == "6,238.0"
  tab.click("Next station")
  wait(1s)
  expect frequency(tab) == "6,012.0"
  tab.click("Previous station")
  wait(1s)
  expect frequency(tab) == "6,238.0"
}

test "a station is a bright line in the picture, which moves with the dial" {
  set_time_limit(120s)
  tab = open_tab("/")
  tab.type("Tuning", "6180000")
  wait(100ms)
  for y in [5.0, 300.0] {
    expect tab.color_at(css(".waterfall"), picture_x(tab, 0.25), y).r > 200  // Meridian Standard.

    // Bayou Midnight is closed.
    expect tab.color_at(css(".waterfall"), picture_x(tab, 0.75), y).r < 70
  }
}

test "Show all shows every station, even from one end of the band" {
  set_time_limit(120s)
  tab = open_tab("/")
  tab.type("Tuning", "6300000")
  tab.click("Show all")
  expect tab.count(css(".tag")) == 12
}

test "Show all fills the picture with the band, and then a click or a drag moves the needle" {
  set_time_limit(120s)
  (end, across) = each(("6000000", 1.0 / 32.0), ("6300000", 31.0 / 32.0))
  tab = open_tab("/")
  tab.set_frame_rate(5)
  tab.type("Tuning", end)
  tab.click("Show all")
  wait(400ms)
  expect tab.value("Tuning") == end and middle_of(tab, ".needle", ".glass").is_near(across, 0.002)
  expect tab.texts(css(".scale > span")).size == 7
  expect tab.color_at(css(".waterfall"), picture_x(tab, 0.5), 5.0).r > 200  // Meridian Standard.
  click_picture(tab, 0.505)
  wait(2s)
  expect frequency(tab) == "6,150.0"
  tab.pointer_down()
  point_at_picture(tab, 0.605)
  tab.pointer_up()
  wait(2s)
  expect frequency(tab) == "6,181.0"
  expect middle_of(tab, ".needle", ".glass").is_near(191.0 / 320.0, 0.002)
}

test "tags and the dial's markers stand at their stations' frequencies" {
  set_time_limit(120s)
  tab = open_tab("/")
  expect middle_of(tab, ".tag:first-of-type", ".glass").is_near(13.0 / 120.0, 0.002)    // 6,118 kHz
  expect middle_of(tab, ".face i:first-of-type", ".face").is_near(12.0 / 300.0, 0.002)  // 6,012 kHz
}

test "a station that has just opened is at the top of the picture, even after a pan" {
  set_time_limit(120s)
  tab = open_tab("/")
  for _ in 0..4 { tab.click("Doze an hour") }
  wait(3s)
  tab.type("Tuning", "6210000")
  wait(100ms)
  expect tab.color_at(css(".waterfall"), picture_x(tab, 0.5), 5.0).r > 200
  expect tab.color_at(css(".waterfall"), picture_x(tab, 0.5), 300.0).r < 70
}
