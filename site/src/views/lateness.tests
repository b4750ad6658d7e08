import test_tabs { BrowserTab, wait }
import ../state/device { DeviceClock }
import ../world/ticks
import ./helpers { StallingClock, notes_shown, on_night, open_at }

with test_tabs
with DeviceClock = StallingClock {}

// Opens the page with the set on, this many ticks before Radio Karafuu's first call.
fn open_before_call(tick_count: Int) -> BrowserTab {
  tab = open_at(on_night(1, 21, 20) - tick_count)
  tab.set_frame_rate(1)
  tab.click("Switch on and listen")
  tab
}

test "a page that stalls as a call begins takes all of it down" {
  set_time_limit(120s)
  stall = each(2500ms, 6s, 9s)
  tab = open_before_call(13)
  DeviceClock.lost += stall
  wait(if stall < 6s { 3s } else { 40ms })
  expect notes_shown(tab) == 10
}

test "the calls that go by in an hour's doze give no note" {
  set_time_limit(120s)
  tab = open_before_call(ticks.per_minute)
  tab.click("Doze an hour")
  wait(1900ms)
  expect notes_shown(tab) == 0
}
