// What's taken down and shown when the page stalls, or the clock jumps.
import test_tabs { BrowserTab, css, open_tab, wait }
import ../state/device { DeviceClock }
import ../world/ticks
import ./helpers {
  StallingClock, advice, clock, doze_in_another_tab, notes_shown, on_night, open_before_call,
  open_switched_on, put_clock_forward,
}

with test_tabs
with DeviceClock = StallingClock {}

// Each of these can keep Radio Karafuu from being heard, until it's used again.
type Control = switch | dial | practice

fn toggle(tab: BrowserTab, control: Control) {
  match control {
    :switch => tab.click("Power")
    :dial =>
      tab.type("Tuning", if tab.value("Tuning") == "6165000" { "6173000" } else { "6165000" })
    :practice => tab.click("Play the tune of Radio Marram")
  }
}

test "a page that stalls as a call begins takes all of it down" {
  set_time_limit(120s)
  stall = each(2500ms, 6s, 9s)
  tab = open_before_call(13)
  DeviceClock.lost += stall
  wait(if stall < 6s { 3s } else { 200ms })
  expect notes_shown(tab) == 10
}

test "the calls that go by in an hour's doze give no note" {
  set_time_limit(120s)
  tab = open_before_call(ticks.per_minute)
  tab.click("Doze an hour")
  wait(1900ms)
  expect notes_shown(tab) == 0
}

test "a stall of up to ten seconds costs no note, wherever in it the call falls" {
  set_time_limit(120s)
  tab = open_before_call(each(1, 120, 249))
  wait(39ms)
  DeviceClock.lost += 10s
  wait(5s)
  expect notes_shown(tab) == 10
}

test "a stall of twelve seconds costs its call, and not the next" {
  set_time_limit(120s)
  tab = open_before_call(13)
  DeviceClock.lost += 12s
  wait(1s)
  expect clock(tab)[2] == "21:26" and notes_shown(tab) == 0
  tab.click("Skip the wait")
  wait(8s)
  expect notes_shown(tab) == 10
}

// The tune's first four notes begin at 0, 9, 18 and 27 ticks, and the fourth lasts until 45.
test "a doze in an earlier release's tab takes nothing down, however short it is" {
  set_time_limit(120s)
  (tick_count, notes) = each((30, 1), (200, 0))
  tab = open_before_call(2)
  put_clock_forward(tab, tick_count)
  wait(400ms)
  expect notes_shown(tab) == notes
}

test "a page that stalls across another tab's doze takes down what came before it, and no more" {
  set_time_limit(120s)
  (before, notes) = each((200ms, 0), (1s, 2), (6s, 10))
  tab = open_before_call(10)
  pressed = Clock.now() + before
  DeviceClock.lost += 8s
  wait(40ms)  // In Chromium, a timer that's due runs before the news of the doze comes.
  doze_in_another_tab(tab, on_night(1, 21, 25), pressed)
  wait(1s)
  expect notes_shown(tab) == notes
}

test "dozes that were pressed during a stall don't cost the call that came before them" {
  set_time_limit(120s)
  tab = open_before_call(10)
  DeviceClock.lost += 6s
  tab.double_click("Doze an hour")
  wait(3s)
  expect notes_shown(tab) == 10
}

test "a stall doesn't make a doze last any longer" {
  set_time_limit(120s)
  tab = open_before_call(2 * ticks.per_minute)
  tab.click("Doze an hour")
  DeviceClock.lost += 10s
  wait(200ms)
  expect notes_shown(tab) == 10
}

test "the band repeats itself if the device's clock is set back" {
  set_time_limit(120s)
  tab = open_before_call(6 * ticks.per_minute)
  wait(2s)
  expect clock(tab)[2] == "21:15"
  DeviceClock.lost -= 2m
  wait(40ms)
  expect clock(tab)[2] == "20:15"
  wait(15s)
  tab.click("It's Radio Karafuu")
  expect tab.texts(css("dialog dd"))[1] == "20:21"
}

test "ticks that a late page missed while the set was off aren't taken down afterward" {
  set_time_limit(120s)
  tab = open_tab("/")
  tab.set_frame_rate(5)
  wait(12s)
  DeviceClock.lost += 1200ms  // This brings it to the fourth note.
  tab.click("Switch on and listen")
  wait(200ms)
  expect notes_shown(tab) == 1
}

test "ticks that a late page missed while it was tuned away aren't taken down afterward" {
  set_time_limit(120s)
  tab = open_switched_on()
  tab.type("Tuning", "6173000")
  wait(12s)
  DeviceClock.lost += 1200ms  // This brings it to the fourth note.
  tab.type("Tuning", "6165000")
  wait(200ms)
  expect notes_shown(tab) == 1
}

test "a page that stalls takes down just what was heard, whichever control is used and when" {
  set_time_limit(240s)
  control = each(Control.switch, Control.dial, Control.practice)
  (hears_at_first, stalls_first) = (each(false, true), each(false, true))
  tab = open_before_call(10)
  if not hears_at_first { toggle(tab, control) }
  wait(80ms)

  // The stall covers three whole notes, and ends in the fourth.
  if not stalls_first { toggle(tab, control) }
  DeviceClock.lost += 1600ms
  if stalls_first { toggle(tab, control) }
  wait(80ms)

  // Bring the station's page of the notepad back, without hearing any more.
  if tab.attribute("Power", "aria-pressed") == "true" { tab.click("Power") }
  tab.type("Tuning", "6165000")
  hears_during_stall = hears_at_first == stalls_first
  expect notes_shown(tab) == if hears_during_stall { 4 } else if hears_at_first { 0 } else { 1 }
}

test "a practice tune that was heard during a stall is in the picture, though it's then stopped" {
  set_time_limit(120s)
  tab = open_tab("/")
  tab.set_frame_rate(5)
  tab.type("Tuning", "6173000")
  tab.click("Play the tune of Radio Marram")
  DeviceClock.lost += 1600ms
  tab.click("Play the tune of Radio Marram")
  wait(400ms)
  middle = tab.bounding_box(css(".waterfall")).width / 2.0
  expect tab.color_at(css(".waterfall"), middle, 2.0).r < 70
  expect tab.color_at(css(".waterfall"), middle, 40.0).r > 200
}

test "a practice tune drowns out its first tick too, if the page has missed a few" {
  set_time_limit(120s)
  tab = open_switched_on()
  wait(11920ms)
  DeviceClock.lost += 80ms  // This brings it to the first tick of the call.
  tab.click("Play the tune of Radio Marram")
  wait(1s)
  expect advice(tab) == "Your practice oscillator is drowning it out."
  expect notes_shown(tab) == 0
}
