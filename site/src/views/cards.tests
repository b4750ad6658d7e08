import test_tabs { css, open_tab, wait }
import ../world/stations { stations }
import ./helpers {
  advice, heading, hear_first_tune, on_night, open_with_cards, save_cards, stamps_shown,
}

with test_tabs

// README.md gives this as its example.
test "a first visit earns a card in seventeen seconds" {
  set_time_limit(120s)
  tab = open_tab("/")
  tab.set_frame_rate(1)
  expect advice(tab)
    == "Switch the set on to take down its signature tune. Name the station, and it will send you a card."
  tab.click("Switch on and listen")
  wait(17s)
  expect tab.texts(css(".choices .stamp"))
    == ["Radio Karafuu", "Radio Meltemi", "The Monsoon Service", "Voice of the Salt Road"]
  tab.click("It's Radio Karafuu")
  expect tab.texts(css("dialog dl > * > *"))
    == ["Heard on", "6,165 kHz", "Night 1", "21:21", "Distance", "7,363 km"]
  expect stamps_shown(tab, "dialog") == ["Autumn"]
}

test "the twentieth card says good night" {
  set_time_limit(120s)
  others = stations.map(it => it.call_sign).filter(it => it != "KRF")
  tab = open_with_cards(on_night(1, 21, 14), others)
  wait(17s)
  tab.click("It's Radio Karafuu")
  expect tab.texts(css(".tally")) == ["You've logged every station on the dial. Good night."]
}

test "the card gives the time that the tune was heard, however late it's named" {
  set_time_limit(120s)
  tab = hear_first_tune()
  for _ in 0..8 { tab.click("Doze an hour") }
  wait(4s)
  tab.click("It's Radio Karafuu")
  expect tab.texts(css("dialog .qsl header > *")) == ["KRF", "Radio Karafuu", "Zanzibar"]
  expect tab.texts(css("dialog dd")) == ["6,165 kHz", "21:21", "7,363 km"]
  expect tab.texts(css(".tally")) == ["1 of 20 stations pinned on your globe"]
}

test "a whole tune can be named at a later visit, and its card says when it was heard" {
  set_time_limit(120s)
  hear_first_tune().close()
  wait(20m)
  tab = open_tab("/")
  expect heading(tab) == "Whose tune was that?"
  tab.click("It's Radio Karafuu")
  expect tab.texts(css("dialog dd")) == ["6,165 kHz", "21:21", "7,363 km"]
}

test "a card goes into the album, and can be taken out again" {
  set_time_limit(120s)
  tab = hear_first_tune()
  tab.click("Cards, 0 of 20")
  expect tab.has_text(css(".empty"), "No cards yet")
  tab.click("It's Radio Karafuu")
  tab.click("Keep listening")
  tab.click("See its card")
  tab.press("escape")
  expect tab.count(css("dialog")) == 0 and tab.count(css(".empty")) == 0
  tab.click("Open the card from Radio Karafuu")
  expect tab.texts(css("dialog h3")) == ["Radio Karafuu"]
}

test "two tabs that listen to one call on different stations keep both cards" {
  set_time_limit(120s)
  other = open_tab("/")
  other.set_frame_rate(5)
  other.type("Tuning", "6012000")
  other.click("Power")
  tab = hear_first_tune()
  tab.click("It's Radio Karafuu")
  other.click("It's Radio Marram")
  tab.click("Keep listening")
  tab.click("Cards, 2 of 20")
  expect tab.texts(css(".album h3")) == ["Radio Marram", "Radio Karafuu"]
}

test "a right name isn't called wrong because another tab has already earned the card" {
  set_time_limit(120s)
  tab = hear_first_tune()
  tab.type("Tuning", "6173000")
  save_cards(tab, ["KRF"], heard_at: 5, is_heard: false)
  tab.click("It's Radio Karafuu")
  expect tab.texts(css("dialog dd")) == ["6,165 kHz", "00:00", "7,363 km"]
  expect tab.count(css(".mistake")) == 0
}

test "damaged saves leave a page that works" {
  set_time_limit(120s)
  tab = open_tab("/")
  tab.store(:local, "night-dial.logbook", `{"cards":[{"call_sign":"???","heard_at":5}]}`)
  tab.store(:local, "night-dial.clock", `{"lead":9223372036854775807}`)
  tab.reload()
  tab.click("Cards, 0 of 20")
  expect tab.has_text(css(".empty"), "No cards yet")
  expect tab.texts(css(".clock b")) == ["21:14"]
}

test "a card that the first release saved still says the same, and shows the same tune" {
  set_time_limit(120s)
  tab = open_tab("/")
  tab.store(:local, "night-dial.logbook", `{"cards":[{"call_sign":"BYU","heard_at":150100}]}`)
  tab.reload()
  tab.click("Cards, 1 of 20")
  expect tab.texts(css(".qsl header > *")) == ["BYU", "Bayou Midnight", "Louisiana"]
  expect tab.texts(css(".qsl dt")) == ["Heard on", "Night 2", "Distance"]
  expect tab.texts(css(".qsl dd")) == ["6,210 kHz", "02:02", "7,555 km"]

  // E5- E5 D5 B4- D5 B4 G4- A4 E4--, at 10 across for a beat and 2.7 up for a semitone.
  notes = List.filled_by(
    tab.count(css(".qsl .staff rect")),
    i => css(".qsl .staff rect:nth-of-type({i + 1})"),
  )
  expect notes.filter_map(note => tab.attribute(note, "y")).join(" ")
    == "3.3 3.3 8.7 16.8 8.7 16.8 27.6 22.2 35.7"
  expect notes.filter_map(note => tab.attribute(note, "x")).join(" ")
    == "15 35 45 55 75 85 95 115 125"
}

test "a card with a wild time on it doesn't break the album" {
  set_time_limit(120s)
  tab = open_tab("/")
  tab.store(
    :local,
    "night-dial.logbook",
    `{"cards":[{"call_sign":"MRM","heard_at":9223372036854775807},{"call_sign":"KRF","heard_at":5}]}`,
  )
  tab.click("Cards, 2 of 20")
  expect tab.texts(css(".album h3")) == ["Radio Marram", "Radio Karafuu"]
}

test "a card is printed by itself" {
  set_time_limit(120s)
  tab = hear_first_tune()
  tab.click("It's Radio Karafuu")
  others = [css(".masthead"), css(".waterfall"), css(".shelf"), css(".tally")]
  expect others.all(other => tab.is_visible(other))
  tab.set_printing(true)
  expect tab.texts(css(".qsl h3")) == ["Radio Karafuu"] and tab.is_visible(css(".qsl .staff"))
  expect not others.any(other => tab.is_visible(other))
}

test "a browser that can't save still gives a card for the evening" {
  set_time_limit(120s)
  tab = hear_first_tune()
  tab.set_storage_full(true)
  tab.click("It's Radio Karafuu")
  expect tab.texts(css("dialog h3")) == ["Radio Karafuu"]
}

test "a saved logbook with two cards from one station is refused" {
  set_time_limit(120s)
  tab = open_tab("/")
  card = `{"call_sign":"KRF","heard_at":5}`
  tab.store(:local, "night-dial.logbook", "\{\"cards\":[{card}]}")
  expect tab.is_visible("Cards, 1 of 20")
  tab.store(:local, "night-dial.logbook", "\{\"cards\":[{card},{card}]}")
  tab.reload()
  expect tab.is_visible("Cards, 0 of 20")
}

test "a card that was earned outlasts whatever becomes of the logbook in ordinary storage" {
  set_time_limit(120s)
  tab = hear_first_tune()
  older = `{"cards":[{"call_sign":"MRM","heard_at":5}]}`
  tab.store(:local, "night-dial.logbook", older)
  tab.click("It's Radio Karafuu")

  // Its last save is undone, or it's gone, or it's cut short.
  for left in [some(older), none, some(older[..20])] {
    tab.store(:local, "night-dial.logbook", left)
    tab.reload()
    tab.click("Cards, 2 of 20")
    expect tab.texts(css(".album dd"))
      == ["6,012 kHz", "00:00", "417 km", "6,165 kHz", "21:21", "7,363 km"]
  }
}
