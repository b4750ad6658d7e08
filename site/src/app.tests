import test_tabs { css, open_tab, wait }
import ./views/helpers { clock, frequency, on_night, open_at, put_clock_forward, reopen_at }
import ./world/ticks

with test_tabs

test "the clock starts in the evening, and carries on while the page is closed" {
  set_time_limit(120s)
  tab = open_tab("/")
  expect tab.texts(css(".clock > *")) == ["Night 1", "21:14"]
  wait(2s)
  expect tab.texts(css(".clock b")) == ["21:15"]
  tab.close()
  wait(50m)
  expect open_tab("/").texts(css(".clock > *")) == ["Night 2", "22:15"]
}

test "dozing twice in a hurry passes two hours, which a reload doesn't undo" {
  set_time_limit(120s)
  tab = open_tab("/")
  tab.click("Doze an hour")
  tab.click("Doze an hour")
  wait(2s)
  expect tab.texts(css(".clock b")) == ["23:15"]
  tab.reload()
  expect tab.texts(css(".clock b")) == ["23:15"]
}

test "the clock gives the date and the season, which a month's sleep moves on by 30 days" {
  set_time_limit(120s)
  tab = open_tab("/")
  tab.set_frame_rate(5)
  expect clock(tab) == ["21 October, autumn", "Night 1", "21:14"]
  tab.double_click("Sleep a month")
  wait(3100ms)
  expect clock(tab) == ["20 December, winter", "Night 61", "21:15"]
  reopen_at(tab, on_night(366, 21, 14))
  expect clock(tab) == ["21 October, autumn", "Night 366", "21:14"]
}

test "the date and the season change at midnight, and the night's number doesn't" {
  set_time_limit(120s)
  tab = open_at(on_night(131, 23, 59))
  expect clock(tab) == ["28 February, winter", "Night 131", "23:59"]
  wait(2s)
  expect clock(tab) == ["1 March, spring", "Night 131", "00:00"]
}

test "a doze in a tab that has missed another tab's doesn't turn the clock back" {
  set_time_limit(120s)
  tab = open_tab("/")
  put_clock_forward(tab, 3 * ticks.per_hour, is_heard: false)
  tab.click("Doze an hour")
  tab.reload()
  expect tab.texts(css(".clock b")) == ["00:14"]
}

test "a doze takes a clock that's near its limit as far as it can be saved" {
  set_time_limit(120s)
  tab = open_tab("/")
  tab.store(:local, "night-dial.clock", `{"lead":999999999000}`)
  tab.reload()
  tab.click("Doze an hour")
  expect tab.stored(:local, "night-dial.clock")?.starts_with(`{"lead":999999999999,`) == true
}

test "the day can be slept through, and a second press doesn't oversleep" {
  set_time_limit(120s)
  tab = open_tab("/")
  expect not tab.is_visible("Sleep until dusk")
  for _ in 0..10 { tab.click("Doze an hour") }
  wait(4s)
  expect tab.texts(css(".clock > *")) == ["Daylight", "07:16"]
  tab.double_click("Sleep until dusk")
  wait(4s)
  expect tab.texts(css(".clock > *")) == ["Night 2", "17:01"]  // The sun set just after 16:58.
}

test "daylight and dusk follow the sun through the year" {
  set_time_limit(120s)
  tab = open_at(on_night(62, 12, 0))
  tab.click("Sleep until dusk")
  tab.reload()
  expect clock(tab) == ["21 December, winter", "Night 62", "15:52"]
  reopen_at(tab, on_night(242, 19, 0))
  expect clock(tab) == ["19 June, summer", "Daylight", "19:00"]
  reopen_at(tab, on_night(242, 12, 0))
  tab.click("Sleep until dusk")
  tab.reload()
  expect clock(tab) == ["19 June, summer", "Night 242", "20:09"]

  // Pressed during a month's sleep, it goes to the dusk at the end of that.
  reopen_at(tab, on_night(32, 12, 0))
  tab.click("Sleep a month")
  tab.click("Sleep until dusk")
  tab.reload()
  expect clock(tab) == ["21 December, winter", "Night 62", "15:52"]
}

test "the welcome goes for good once the set is switched on" {
  set_time_limit(120s)
  tab = open_tab("/")
  tab.click("Switch on and listen")
  wait(1s)
  expect tab.attribute("Power", "aria-pressed") == "true"
  tab.click("Power")
  expect tab.attribute("Power", "aria-pressed") == "false"
  expect not tab.is_visible("Switch on and listen")
}

test "the keys tune, seek, zoom and switch" {
  set_time_limit(120s)
  tab = open_tab("/")
  for key in ["right", "right", "left"] { tab.press(key) }
  tab.press_in("Tuning", "right")
  expect frequency(tab) == "6,165.6"
  tab.press("shift+right")
  wait(1s)
  for key in ["o", "o", "p"] { tab.press(key) }
  expect frequency(tab) == "6,181.0"
  expect tab.is_disabled("Zoom out") and tab.attribute("Power", "aria-pressed") == "true"
}

test "arrows that are meant for the volume or the tabs leave the dial alone" {
  set_time_limit(120s)
  tab = open_tab("/")
  tab.press_in("Volume", "right")
  tab.press_in("Handbook", "right")
  expect tab.value("Volume") == "71" and tab.has_text(css(".empty"), "No cards yet")
  expect frequency(tab) == "6,165.0"
}

test "the page fits a phone" {
  set_time_limit(120s)
  tab = open_tab("/")
  tab.resize(360, 740)
  for book in ["Handbook", "Cards, 0 of 20", "How to listen"] {
    tab.click(book)
    expect not tab.overflows_horizontally(css("html"))
  }
}

test "Sleep until dusk comes and goes without moving the other buttons" {
  set_time_limit(120s)
  tab = open_tab("/")
  tab.set_frame_rate(5)
  tab.resize(each(320, 375, 800, 1100), 740)
  places = [12, 23].map(hour => {
    reopen_at(tab, on_night(331, hour, 0))  // September has the longest name.
    expect tab.is_visible("Sleep until dusk") == (hour == 12)
    tab.bounding_box("Sleep a month")
  })

  expect places[0] == places[1]
}

test "random use breaks nothing" {
  set_time_limit(120s)
  tab = open_tab("/")
  tab.set_frame_rate(5)
  tab.run_random_steps(40)
}

test "How to listen explains holding the dial, and lists its key" {
  set_time_limit(120s)
  tab = open_tab("/")
  tab.click("How to listen")
  expect tab.texts(css(".guide h2")).has("Holding the dial")
  expect tab.has_text(css(".guide dl"), "Hold the dial, or let it go")
}
