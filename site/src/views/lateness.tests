import test_tabs { css, wait }
import ../state/device { DeviceClock }
import ../world/ticks
import ./helpers {
  StallingClock, clock, doze_in_another_tab, notes_shown, on_night, open_before_call,
  put_clock_forward,
}

with test_tabs
with DeviceClock = StallingClock {}

test "a page that stalls as a call begins takes all of it down" {
  set_time_limit(120s)
  stall = each(2500ms, 6s, 9s)
  tab = open_before_call(13)
  DeviceClock.lost += stall
  wait(if stall < 6s { 3s } else { 200ms })
  expect notes_shown(tab) == 10
}

test "the calls that go by in an hour's doze give no note" {
  set_time_limit(120s)
  tab = open_before_call(ticks.per_minute)
  tab.click("Doze an hour")
  wait(1900ms)
  expect notes_shown(tab) == 0
}

test "a stall of up to ten seconds costs no note, wherever in it the call falls" {
  set_time_limit(120s)
  tab = open_before_call(each(1, 120, 249))
  wait(39ms)
  DeviceClock.lost += 10s
  wait(5s)
  expect notes_shown(tab) == 10
}

test "a stall of twelve seconds costs its call, and not the next" {
  set_time_limit(120s)
  tab = open_before_call(13)
  DeviceClock.lost += 12s
  wait(1s)
  expect clock(tab)[2] == "21:26" and notes_shown(tab) == 0
  tab.click("Skip the wait")
  wait(8s)
  expect notes_shown(tab) == 10
}

// The tune's first four notes begin at 0, 9, 18 and 27 ticks, and the fourth lasts until 45.
test "a doze in an earlier release's tab takes nothing down, however short it is" {
  set_time_limit(120s)
  (tick_count, notes) = each((30, 1), (200, 0))
  tab = open_before_call(2)
  put_clock_forward(tab, tick_count)
  wait(400ms)
  expect notes_shown(tab) == notes
}

test "a page that stalls across another tab's doze takes down what came before it, and no more" {
  set_time_limit(120s)
  (before, notes) = each((200ms, 0), (1s, 2), (6s, 10))
  tab = open_before_call(10)
  pressed = Clock.now() + before
  DeviceClock.lost += 8s
  wait(40ms)  // In Chromium, a timer that's due runs before the news of the doze comes.
  doze_in_another_tab(tab, on_night(1, 21, 25), pressed)
  wait(1s)
  expect notes_shown(tab) == notes
}

test "dozes that were pressed during a stall don't cost the call that came before them" {
  set_time_limit(120s)
  tab = open_before_call(10)
  DeviceClock.lost += 6s
  tab.double_click("Doze an hour")
  wait(3s)
  expect notes_shown(tab) == 10
}

test "a stall doesn't make a doze last any longer" {
  set_time_limit(120s)
  tab = open_before_call(2 * ticks.per_minute)
  tab.click("Doze an hour")
  DeviceClock.lost += 10s
  wait(200ms)
  expect notes_shown(tab) == 10
}

test "the band repeats itself if the device's clock is set back" {
  set_time_limit(120s)
  tab = open_before_call(6 * ticks.per_minute)
  wait(2s)
  expect clock(tab)[2] == "21:15"
  DeviceClock.lost -= 2m
  wait(40ms)
  expect clock(tab)[2] == "20:15"
  wait(15s)
  tab.click("It's Radio Karafuu")
  expect tab.texts(css("dialog dd"))[1] == "20:21"
}
