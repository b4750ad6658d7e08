import test_tabs { BrowserTab, css, open_tab, wait }
import ./helpers { clock, frequency, hear_first_tune, on_night, open_at, save_cards }

with test_tabs

// Radio Karafuu is the twelfth nearest station.
const karafuu = "tbody tr:nth-of-type(12)"

fn cells(tab: BrowserTab) -> List<Text> { tab.texts(css("{karafuu} > *"))[2..].list() }

test "the handbook gives a station's distance, rough frequency, hours and state" {
  set_time_limit(120s)
  tab = open_tab("/")
  tab.set_frame_rate(5)
  expect cells(tab) == [
    "7,363 km",
    "6,150–6,200",
    "17:00–04:00 12 18 00 06 12",
    "Coming through",
    "21 October 21:20 Wake me",
  ]
  expect tab.count(css(".status.success")) == 12
  for _ in 0..6 { tab.click("Doze an hour") }
  wait(3s)
  expect cells(tab)[3] == "Lost in daylight"
  tab.click("Doze an hour")
  wait(2s)
  expect cells(tab)[3] == "Off the air"
}

test "each row has its own station's tune, and all of its sessions" {
  set_time_limit(120s)
  tab = open_tab("/")
  expect tab.texts(css(".hours small"))[..2] == ["05:00–13:00, 15:00–01:00", "01:00–00:00"]
  expect tab.attribute(css("[aria-label='Play the tune of Bayou Midnight'] .staff"), "aria-label")
    == "A note, same, down, down, up, down, down, up, down"
  expect tab.attribute(css("{karafuu} .staff"), "aria-label")
    == "A note, up, up, up, down, up, down, down, down, up"
}

test "a bar is lit from dusk at home until dawn in Zanzibar, and marks the time" {
  set_time_limit(120s)
  tab = open_tab("/")
  expect tab.attribute(css("{karafuu} .spell-clear"), "x") == "310"      // 17:10
  expect tab.attribute(css("{karafuu} .spell-clear"), "width") == "605"  // Until 03:15.
  expect tab.attribute(css("{karafuu} .now"), "x") == "549"              // Its middle is at 21:14.
}

test "an identified station can be tuned to from the handbook" {
  set_time_limit(120s)
  tab = hear_first_tune()
  tab.click("It's Radio Karafuu")
  tab.click("Keep listening")
  expect cells(tab)[1] == "6,165"
  tab.type("Tuning", "6000000")
  tab.click("Tune to Radio Karafuu")
  wait(2s)
  expect frequency(tab) == "6,165.0"
}

fn in_row_of(name: Str, part: Str) -> Text { "tr:has([aria-label='Wake me for {name}']) {part}" }

fn read(tab: BrowserTab, name: Str, part: Str) -> Text {
  tab.texts(css(in_row_of(name, part))).join("")
}

test "the handbook says why a station can't be made out, and when it next can" {
  set_time_limit(120s)
  (opened, name, outlook, call) = each(
    (on_night(1, 17, 2), "Radio Karafuu", "Lost in daylight", "21 October 17:20"),
    (on_night(1, 21, 14), "Radio Andorinha", "Skipping overhead", "22 October 08:00"),
  )
  tab = open_at(opened)
  expect read(tab, name, ".status") == outlook and read(tab, name, "time") == call
}

test "the handbook can be sorted by next clear call, which moves on as each call begins" {
  set_time_limit(120s)
  tab = open_at(on_night(1, 21, 19))
  tab.click("Next clear call")
  expect tab.texts(css("tbody time"))[11..] == [
    "21 October 21:20", "21 October 22:00", "21 October 23:00", "22 October 00:00",
    "22 October 02:00", "22 October 04:40", "22 October 08:00", "22 October 17:20",
    "22 October 17:20",
  ]
  expect read(tab, "The Moth Lantern", "time") == "21 October 21:20"
  wait(2s)
  expect read(tab, "The Moth Lantern", "time") == "21 October 21:40"
}

test "calls that are months ahead are sorted by their dates, and their bars have nothing lit" {
  set_time_limit(120s)
  tab = open_at(on_night(241, 21, 14))
  tab.click("Next clear call")
  expect tab.texts(css("tbody time"))[17..]
    == ["26 July 04:00", "6 August 19:40", "22 August 19:20"]
  expect tab.texts(css("tbody tr:not(:has(.spell-clear)) .name b"))
    == ["Radio Frangipani", "Southern Cross Wireless", "Radio Paper Crane"]
  expect tab.has_text(css(".legend"), "from noon on 18 June")
}

test "the handbook follows the sun while it's open" {
  set_time_limit(120s)
  tab = open_at(on_night(1, 21, 14))
  crane = "Radio Paper Crane"
  lit = css(in_row_of(crane, ".spell-clear"))
  expect read(tab, crane, ".status") == "Lost in daylight"
  expect (tab.attribute(lit, "x"), tab.attribute(lit, "width")) == (some("310"), some("240"))
  tab.double_click("Sleep a month")
  wait(3100ms)
  expect read(tab, crane, ".status") == "Coming through"
  expect read(tab, crane, "time") == "20 December 21:20"
  expect (tab.attribute(lit, "x"), tab.attribute(lit, "width")) == (some("245"), some("355"))
}

test "a bar's hours are marked where they fall" {
  set_time_limit(120s)
  tab = open_tab("/")
  bar = tab.bounding_box(css("{karafuu} .hours svg"))
  midnight = tab.bounding_box(css("{karafuu} .ruler span:nth-of-type(3)"))
  six = tab.bounding_box(css("{karafuu} .ruler span:nth-of-type(4)"))
  expect (midnight.x + midnight.width / 2.0).is_near(bar.x + bar.width * 0.5, 1.0)
  expect (six.x + six.width / 2.0).is_near(bar.x + bar.width * 0.75, 1.0)
}

test "Wake me dozes to five minutes before a call, and keeps an unknown frequency secret" {
  set_time_limit(120s)
  tab = open_at(on_night(1, 21, 14))
  tab.focus("Wake me for Radio Frangipani")
  expect tab.bounding_box(css(".set")).y < -100.0
  tab.click("Wake me for Radio Frangipani")
  wait(3s)
  expect tab.bounding_box(css(".set")).y >= -1.0
  expect clock(tab) == ["22 October, autumn", "Night 1", "04:36"]  // The doze took a minute.
  expect frequency(tab) == "6,165.0"
  expect read(tab, "Radio Frangipani", ".muted") == "6,250–6,300"
  expect not tab.screen().contains("6,290")
  expect tab.attribute("Power", "aria-pressed") == "false"
}

test "Wake me tunes to a station whose card is held, and doesn't doze if the call is near" {
  set_time_limit(120s)
  tab = open_at(on_night(1, 21, 17))
  save_cards(tab, ["MTH"])
  before = tab.stored(:local, "night-dial.clock")
  tab.click("Wake me for The Moth Lantern")
  expect frequency(tab) == "6,181.0"
  alarm = ",\"alarm\":{on_night(1, 21, 20)}}"
  expect tab.stored(:local, "night-dial.clock") == before.map(it => it.replace("}", alarm))
}

test "Wake me is in sight without scrolling sideways, at any width" {
  set_time_limit(120s)
  tab = open_at(on_night(331, 21, 14))  // September has the longest name.
  for width in [320, 768, 769, 1151, 1152] {
    tab.resize(width, 740)
    button = tab.bounding_box("Wake me for Radio Marram")
    expect button.x + button.width <= F64(width) and not tab.overflows_horizontally(css("html"))
  }
}

test "the set stays in view after Wake me, though the rows are then sorted again" {
  set_time_limit(120s)
  tab = open_at(on_night(241, 21, 14))
  tab.click("Next clear call")
  tab.press_in("Wake me for Radio Paper Crane", "enter")
  for _ in 0..2 {
    wait(6s)
    expect tab.bounding_box(css(".set")).y >= -1.0
  }
}
