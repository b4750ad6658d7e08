import test_tabs { BrowserTab, css, open_tab, wait }
import ./helpers { hear_first_tune }

with test_tabs

// Radio Karafuu is the twelfth nearest station.
const karafuu = "tbody tr:nth-of-type(12)"

fn cells(tab: BrowserTab) -> List<Text> { tab.texts(css("{karafuu} > *"))[2..].list() }

test "the handbook gives a station's distance, rough frequency, hours and state" {
  set_time_limit(120s)
  tab = open_tab("/")
  tab.set_frame_rate(5)
  expect cells(tab) == ["7,363 km", "6,150–6,200", "17:00–04:00", "Coming through"]
  expect tab.count(css(".status.success")) == 12
  for _ in 0..6 { tab.click("Doze an hour") }
  wait(3s)
  expect cells(tab)[3] == "Lost in daylight"
  tab.click("Doze an hour")
  wait(2s)
  expect cells(tab)[3] == "Off the air"
}

test "each row has its own station's tune, and all of its sessions" {
  tab = open_tab("/")
  expect tab.texts(css(".hours small"))[..2] == ["05:00–13:00, 15:00–01:00", "01:00–00:00"]
  expect tab.attribute(css("[aria-label='Play the tune of Bayou Midnight'] .staff"), "aria-label")
    == "A note, same, down, down, up, down, down, up, down"
  expect tab.attribute(css("{karafuu} .staff"), "aria-label")
    == "A note, up, up, up, down, up, down, down, down, up"
}

test "a bar is lit from dusk at home until dawn in Zanzibar, and marks the time" {
  tab = open_tab("/")
  expect tab.attribute(css("{karafuu} .spell-clear"), "x") == "310"      // 17:10
  expect tab.attribute(css("{karafuu} .spell-clear"), "width") == "605"  // Until 03:15.
  expect tab.attribute(css("{karafuu} .now"), "x") == "549"              // Its middle is at 21:14.
}

test "an identified station can be tuned to from the handbook" {
  set_time_limit(120s)
  tab = hear_first_tune()
  tab.click("It's Radio Karafuu")
  tab.click("Keep listening")
  expect cells(tab)[1] == "6,165"
  tab.type("Tuning", "6000000")
  tab.click("Tune to Radio Karafuu")
  wait(2s)
  expect tab.texts(css(".frequency b")) == ["6,165.0"]
}
