import test_tabs { css, wait }
import ./helpers { clock, news, on_night, open_with_cards }

with test_tabs

const stamp = "New stamp: winter, from Radio Karafuu."

test "Skip the wait, pressed early in a month's sleep, earns the stamp that it promises" {
  set_time_limit(120s)
  tab = open_with_cards(on_night(46, 21, 10), ["KRF"])
  tab.click("Sleep a month")
  wait(each(300ms, 500ms, 900ms))
  expect tab.texts(css(".advice")) == ["Its next clear call is at 21:20."]
  tab.click("Skip the wait")
  wait(7s)
  expect clock(tab) == ["4 January, winter", "Night 76", "21:22"] and news(tab) == [stamp]
}
