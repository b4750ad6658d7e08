import test_tabs { css, open_tab, wait }
import ./helpers { clock, hear_first_tune, on_night, open_at, reopen_at, stamps_shown }

with test_tabs

test "a card that's woken for has the autumn stamp alone, in the hand, in print and in the album" {
  set_time_limit(120s)
  tab = open_at(on_night(1, 21, 14))
  tab.click("Switch on and listen")
  tab.click("Cards, 0 of 20")
  expect tab.texts(css(".stamp-count")) == ["0 of 80 stamps"]
  tab.click("Handbook")
  tab.click("Wake me for Radio Frangipani")
  tab.type("Tuning", "6290000")
  wait(16s)
  tab.click("It's Radio Frangipani")
  expect tab.texts(css("dialog .places li")) == ["Winter", "Spring", "Summer", "Autumn"]
  expect stamps_shown(tab, "dialog") == ["Autumn"]
  tab.set_printing(true)
  expect tab.is_visible(css("dialog .stamped"))
  tab.set_printing(false)
  tab.click("Keep listening")
  tab.click("Cards, 1 of 20")
  expect stamps_shown(tab, ".album") == ["Autumn"]
  expect tab.texts(css(".stamp-count")) == ["1 of 80 stamps"]
}

test "a new card's stamp is for when its tune was heard, and not for when it was named" {
  set_time_limit(120s)
  tab = open_at(on_night(131, 23, 39))
  tab.type("Tuning", "6026000")
  tab.click("Switch on and listen")
  wait(7s)
  reopen_at(tab, on_night(131, 0, 10))
  tab.type("Tuning", "6035000")
  expect clock(tab) == ["1 March, spring", "Night 131", "00:10"]
  tab.click("It's Skerry Light")
  expect stamps_shown(tab, "dialog") == ["Winter"]

  // Either copy of the stamps is enough, and so is a logbook that an earlier release has rewritten.
  tab.store(:local, "night-dial.logbook", `{"cards":[{"call_sign":"SKY","heard_at":9431072}]}`)
  for left in [some(`{"earned":[]}`), none, some(`{"ear`)] {
    tab.store(:local, "night-dial.stamps", left)
    tab.reload()
    tab.click("Cards, 1 of 20")
    expect stamps_shown(tab, ".album") == ["Winter"]
  }
}

test "a card that another tab earned before there were stamps isn't stamped as new" {
  set_time_limit(120s)
  tab = hear_first_tune()
  january = `{"cards":[{"call_sign":"KRF","heard_at":7194050}]}`
  tab.store(:local, "night-dial.logbook", january, is_heard: false)
  tab.click("It's Radio Karafuu")
  expect stamps_shown(tab, "dialog") == ["Autumn"]
}
