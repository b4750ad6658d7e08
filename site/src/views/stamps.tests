// Earning stamps, keeping them, and what the cards and the notepad show of them.
import test_tabs { css, open_tab, wait }
import ./helpers {
  advice, clock, frequency, hear_first_tune, is_owed, news, on_night, open_at, open_with_cards,
  put_clock_forward, reopen_at, stamps_shown,
}

with test_tabs

test "a card that's woken for has the autumn stamp alone, in the hand, in print and in the album" {
  set_time_limit(120s)
  tab = open_at(on_night(1, 21, 14))
  tab.click("Switch on and listen")
  tab.click("Cards, 0 of 20")
  expect tab.texts(css(".stamp-count")) == ["0 of 80 stamps"]
  tab.click("Handbook")
  tab.click("Wake me for Radio Frangipani")
  tab.type("Tuning", "6290000")
  wait(16s)
  tab.click("It's Radio Frangipani")
  expect tab.texts(css("dialog .places li")) == ["Winter", "Spring", "Summer", "Autumn"]
  expect stamps_shown(tab, "dialog") == ["Autumn"]
  tab.set_printing(true)
  expect tab.is_visible(css("dialog .stamped"))
  tab.set_printing(false)
  tab.click("Keep listening")
  tab.click("Cards, 1 of 20")
  expect stamps_shown(tab, ".album") == ["Autumn"]
  expect tab.texts(css(".stamp-count")) == ["1 of 80 stamps"]
}

test "a new card's stamp is for when its tune was heard, and not for when it was named" {
  set_time_limit(120s)
  tab = open_at(on_night(131, 23, 39))
  tab.type("Tuning", "6026000")
  tab.click("Switch on and listen")
  wait(7s)
  reopen_at(tab, on_night(131, 0, 10))
  tab.type("Tuning", "6035000")
  expect clock(tab) == ["1 March, spring", "Night 131", "00:10"]
  tab.click("It's Skerry Light")
  expect stamps_shown(tab, "dialog") == ["Winter"]

  // Either copy of the stamps is enough, and so is a logbook that an earlier release has rewritten.
  tab.store(:local, "night-dial.logbook", `{"cards":[{"call_sign":"SKY","heard_at":9431072}]}`)
  for left in [some(`{"earned":[]}`), none, some(`{"ear`)] {
    tab.store(:local, "night-dial.stamps", left)
    tab.reload()
    tab.click("Cards, 1 of 20")
    expect stamps_shown(tab, ".album") == ["Winter"]
  }
}

test "a card that another tab earned before there were stamps isn't stamped as new" {
  set_time_limit(120s)
  tab = hear_first_tune()
  january = `{"cards":[{"call_sign":"KRF","heard_at":7194050}]}`
  tab.store(:local, "night-dial.logbook", january, is_heard: false)
  tab.click("It's Radio Karafuu")
  expect stamps_shown(tab, "dialog") == ["Autumn"]
}

// The Moth Lantern's first four notes take 1.44 seconds, and its last has begun after 3.24.
const moth = "6181000"
const off_moth = "6173000"

test "only a whole tune within one call earns a stamp, which changes nothing else" {
  set_time_limit(240s)
  tab = open_with_cards(on_night(61, 21, 19), ["MTH"])
  tab.type("Tuning", moth)
  expect tab.texts(css(".owed")) == ["It owes you its winter stamp.", "Owes its winter stamp"]
  expect advice(tab) == "Its next clear call is at 21:20."
  wait(3300ms)
  expect advice(tab) == "That's its signature tune. Stay tuned to the last note…"
  tab.type("Tuning", off_moth)
  wait(3s)

  tab.type("Tuning", moth)
  tab.click("Skip the wait")
  tab.type("Tuning", off_moth)
  wait(3500ms)
  tab.type("Tuning", moth)
  wait(3s)
  expect is_owed(tab) and advice(tab) == "Its next clear call is at 22:00."

  tab.click("Skip the wait")
  wait(1800ms)
  tab.click("Play the tune of The Moth Lantern")
  wait(5s)
  expect is_owed(tab) and news(tab) == []

  tab.click("Skip the wait")
  wait(6s)
  expect news(tab) == ["New stamp: winter, from The Moth Lantern."]
  expect tab.count(css(".owed")) == 0 and not tab.is_visible("Skip the wait")

  saved = tab.stored(:local, "night-dial.stamps")
  put_clock_forward(tab, 850)
  wait(6s)
  expect clock(tab)[2] == "22:42" and news(tab) == []
  expect tab.stored(:local, "night-dial.stamps") == saved

  tab.reload()
  for it in [tab, open_tab("/")] {
    it.click("Cards, 1 of 20")
    expect stamps_shown(it, ".album") == ["Winter", "Autumn"]
    expect it.texts(css(".stamp-count")) == ["2 of 80 stamps"]
    expect it.texts(css(".album dl > :nth-child(2) > *")) == ["Night 1", "21:21"]
  }
}

test "the last call of February earns winter, and the first of March earns spring" {
  set_time_limit(120s)
  tab = open_with_cards(on_night(131, 23, 39), ["SKY"])
  tab.type("Tuning", "6026000")
  wait(6s)
  expect news(tab) == ["New stamp: winter, from Skerry Light."]
  put_clock_forward(tab, 850)
  wait(2200ms)
  expect is_owed(tab) and news(tab) == []
  wait(4s)
  expect news(tab) == ["New stamp: spring, from Skerry Light."]
  tab.click("See its card")
  expect stamps_shown(tab, "dialog") == ["Winter", "Spring", "Autumn"]
}

test "Wake me and nothing else earns a stamp that's two months away, even in a hidden tab" {
  set_time_limit(120s)
  tab = open_with_cards(on_night(241, 21, 14), ["TSR"])
  tab.click("Wake me for Radio Paper Crane")
  if each(false, true) { tab.hide() }
  wait(15s)
  tab.show()
  expect clock(tab) == ["22 August, summer", "Night 306", "19:22"]
  expect frequency(tab) == "6,196.0"
  expect news(tab) == ["New stamp: summer, from Radio Paper Crane."]
}

test "an old card from January keeps its time and its pin, has autumn alone, and can earn winter" {
  set_time_limit(120s)
  tab = open_with_cards(on_night(100, 22, 19), [])
  tab.store(:local, "night-dial.logbook", `{"cards":[{"call_sign":"KRF","heard_at":7194050}]}`)
  tab.click("Cards, 1 of 20")
  expect clock(tab)[0] == "28 January, winter" and stamps_shown(tab, ".album") == ["Autumn"]
  wait(7s)
  expect stamps_shown(tab, ".album") == ["Winter", "Autumn"]
  expect tab.texts(css(".album dl > :nth-child(2) > *")) == ["Night 100", "22:01"]
  expect tab.texts(css(".pin text")) == ["KRF"]
}

test "a call earns no stamp while the set is off, or if a doze ends partway through it" {
  set_time_limit(120s)
  tab = open_with_cards(on_night(61, 21, 19), ["KRF"])
  if each(false, true) {
    tab.click("Power")
    expect advice(tab) == "Switch the set on to hear it. Its next clear call is at 21:20."
    wait(7s)
  } else {
    wait(1900ms)
    tab.click("Doze an hour")
    wait(5s)
  }

  expect is_owed(tab) and news(tab) == [] and tab.is_visible("Skip the wait")
}

test "Skip the wait passes over calls that aren't clear, and the notepad warns of a new season" {
  set_time_limit(120s)
  tab = open_with_cards(on_night(131, 22, 50), ["MLT"])
  tab.type("Tuning", "6238000")  // Radio Meltemi closes at 23:00.
  expect advice(tab) == "Its next clear call is at 07:00 on 1 March, but that's in spring."
  tab.click("Skip the wait")
  wait(15s)
  expect news(tab) == ["New stamp: spring, from Radio Meltemi."]
}

test "two tabs that earn stamps from one call keep both, though one's save undoes the other's" {
  set_time_limit(120s)
  tab = open_with_cards(on_night(61, 21, 19), ["MRM", "NJR"])
  tab.type("Tuning", "6012000")
  other = open_tab("/")
  other.set_frame_rate(1)
  other.type("Tuning", "6134000")
  other.click("Power")
  wait(4s)
  other.store(:local, "night-dial.call-notes", `{"marks":[]}`)
  tab.store(:local, "night-dial.call-notes", `{"marks":[]}`)
  wait(3s)
  tab.store(
    :local,
    "night-dial.stamps",
    `{"earned":[{"call_sign":"NJR","heard_at":4384090,"came_with_card":false}]}`,
  )
  for it in [tab, other] {
    it.reload()
    it.click("Cards, 2 of 20")
    expect it.texts(css(".stamp-count")) == ["4 of 80 stamps"]
  }
}

test "a reload partway through a call doesn't lose the notes that were heard" {
  set_time_limit(120s)
  tab = open_with_cards(on_night(61, 21, 19), ["KRF"])
  wait(3300ms)
  tab.reload()
  tab.click("Switch on and listen")
  wait(4s)
  expect news(tab) == ["New stamp: winter, from Radio Karafuu."]
}

test "a listener who has missed just the first note is offered the next call" {
  set_time_limit(120s)
  tab = open_with_cards(on_night(61, 21, 19), ["MTH"])
  wait(2400ms)
  tab.type("Tuning", moth)
  wait(200ms)
  expect advice(tab) == "Its next clear call is at 21:40."
}

test "the notepad has room for what it says of a stamp, and everything fits a phone" {
  set_time_limit(120s)
  tab = open_with_cards(on_night(131, 22, 50), ["MLT"])
  height = tab.bounding_box(css(".notepad")).height
  tab.type("Tuning", "6238000")
  expect is_owed(tab) and tab.bounding_box(css(".notepad")).height == height
  tab.resize(320, 640)
  for book in ["Handbook", "Cards, 1 of 20"] {
    tab.click(book)
    expect not tab.overflows_horizontally(css("html"))
    expect not tab.overflows_horizontally(css(".pair"))
  }

  tab.click("See its card")
  expect not tab.overflows_horizontally(css("dialog .qsl"))
}
