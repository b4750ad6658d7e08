import test_tabs { css, open_tab, wait }
import ./helpers { hear_first_tune }

with test_tabs

test "the card gives the time that the tune was heard, however late it's named" {
  tab = hear_first_tune()
  for _ in 0..8 { tab.click("Doze an hour") }
  wait(4s)
  tab.click("It's Radio Karafuu")
  expect tab.texts(css("dialog .qsl header > *")) == ["KRF", "Radio Karafuu", "Zanzibar"]
  expect tab.texts(css("dialog dd")) == ["6,165 kHz", "21:21", "7,363 km"]
  expect tab.texts(css(".tally")) == ["1 of 20 stations pinned on your globe"]
}

test "a card goes into the album, and can be taken out again" {
  tab = hear_first_tune()
  tab.click("Cards, 0 of 20")
  expect tab.has_text(css(".empty"), "No cards yet")
  tab.click("It's Radio Karafuu")
  tab.click("Keep listening")
  tab.click("See its card")
  tab.press("escape")
  expect tab.count(css("dialog")) == 0 and tab.count(css(".empty")) == 0
  tab.click("Open the card from Radio Karafuu")
  expect tab.texts(css("dialog h3")) == ["Radio Karafuu"]
}

test "two tabs that listen to one call on different stations keep both cards" {
  set_time_limit(120s)
  other = open_tab("/")
  other.set_frame_rate(5)
  other.type("Tuning", "6012000")
  other.click("Power")
  tab = hear_first_tune()
  tab.click("It's Radio Karafuu")
  other.click("It's Radio Marram")
  tab.click("Keep listening")
  tab.click("Cards, 2 of 20")
  expect tab.texts(css(".album h3")) == ["Radio Marram", "Radio Karafuu"]
}

test "damaged saves leave a page that works" {
  tab = open_tab("/")
  tab.store(:local, "night-dial.logbook", `{"cards":[{"call_sign":"???","heard_at":5}]}`)
  tab.store(:local, "night-dial.clock", `{"lead":9223372036854775807}`)
  tab.reload()
  tab.click("Cards, 0 of 20")
  expect tab.has_text(css(".empty"), "No cards yet")
  expect tab.texts(css(".clock b")) == ["21:14"]
}
