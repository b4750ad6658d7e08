import test_tabs { BrowserTab, css, open_tab, wait }
import ./helpers { advice, clock, news, notes_shown, on_night, open_with_cards }

with test_tabs

const stamp = "New stamp: winter, from Radio Karafuu."

test "Skip the wait, pressed early in a month's sleep, earns the stamp that it promises" {
  set_time_limit(120s)
  tab = open_with_cards(on_night(46, 21, 10), ["KRF"])
  tab.click("Sleep a month")
  wait(each(300ms, 500ms, 900ms))
  expect advice(tab) == "Its next clear call is at 21:20."
  tab.click("Skip the wait")
  wait(7s)
  expect clock(tab) == ["4 January, winter", "Night 76", "21:22"] and news(tab) == [stamp]
}

fn has_heard_whole_call(tab: BrowserTab) -> Bool {
  news(tab) == [stamp] or notes_shown(tab) == 10 and tab.is_visible("Whose tune was that?")
}

test "either button wakes in time, however near to the call a long doze lands" {
  set_time_limit(120s)
  (button, cards) =
    each(("Skip the wait", 1), ("Skip the wait", 0), ("Wake me for Radio Karafuu", 1))
  ticks_before = each(6, 40, 70)
  tab = open_with_cards(on_night(46, 21, 20) - ticks_before, ["KRF"][..cards])
  tab.click("Sleep a month")
  wait(200ms)
  expect tab.has_text(css(".advice"), "at 21:20")
  tab.click(button)
  wait(7s)
  expect has_heard_whole_call(tab)
}

test "a press in one tab wakes another" {
  set_time_limit(120s)
  tab = open_with_cards(on_night(46, 21, 19), ["KRF"])
  other = open_tab("/")
  other.set_frame_rate(1)
  other.click("Sleep a month")
  wait(200ms)
  other.click(each("Skip the wait", "Wake me for Radio Karafuu"))
  wait(7s)
  expect news(tab) == [stamp]
}

test "during a doze, the notepad promises a call that's still to come" {
  set_time_limit(120s)
  tab = open_with_cards(on_night(46, 21, 4), [])
  tab.click("Doze an hour")
  wait(40ms)
  expect advice(tab) == "It plays its signature tune at 22:20, in 32 seconds."
  tab.click("Skip the wait")
  wait(7s)
  expect clock(tab)[2] == "22:22" and has_heard_whole_call(tab)
}

test "Skip the wait leaves two seconds, and a doze that's pressed in them still sleeps through" {
  set_time_limit(120s)
  tab = open_with_cards(on_night(46, 21, 4), [])
  tab.click("Skip the wait")
  wait(1999ms)
  expect clock(tab)[2] == "21:19" and notes_shown(tab) == 0
  if each(false, true) {
    wait(1ms)
    expect clock(tab)[2] == "21:20" and notes_shown(tab) == 1
  } else {
    tab.click("Doze an hour")
    wait(1s)
    expect notes_shown(tab) == 0
  }
}
