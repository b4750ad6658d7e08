fn moment(tick: Tick) -> Moment {
  Moment.checked_from_ms(tick * ticks.tick_ms) else panic("it's a small number")
}

// A tab that's at tick 10, on a clock that has never jumped.
fn at_ten() -> Follower { Follower(Setting { lead: 0 }, moment(10)) }

fn heard(steps: [Step]) -> List<Tick> { steps.filter(it => it.is_heard).map(it => it.tick) }

fn dozed_to(tick: Tick) -> Setting {
  var setting = Setting { lead: 0 }
  setting.doze_to(tick, moment(10))
  setting
}

test "a clock that's a little behind shows every tick that it missed" {
  var follower = at_ten()
  expect follower.advance(Setting { lead: 0 }, moment(10)) == []
  expect heard(follower.advance(Setting { lead: 0 }, moment(13))) == [11, 12, 13]
}

test "a page that's over eleven seconds late goes straight to the present" {
  var just_in_time = at_ten(), too_late = at_ten()
  expect heard(just_in_time.advance(Setting { lead: 0 }, moment(285))).size == 275
  expect too_late.advance(Setting { lead: 0 }, moment(286)) == [Step { tick: 286, is_heard: false }]
  expect heard(too_late.advance(Setting { lead: 0 }, moment(287))) == [287]
}

test "a doze hurries if it's over two seconds long, and isn't heard either way" {
  (to, shown, is_hurrying) = each((11, 11, false), (60, 60, false), (61, 60, true))
  var follower = at_ten()
  expect heard(follower.advance(dozed_to(to), moment(10))) == []
  expect (follower.shown, follower.is_hurrying()) == (shown, is_hurrying)
}

test "the band follows a real clock that's been set back" {
  var follower = Follower(Setting { lead: 0 }, moment(9000))
  expect heard(follower.advance(Setting { lead: 0 }, moment(13))) == [13]
}

test "even a month's sleep is caught up within a few seconds" {
  due = 30 * 24 * 3600 * ticks.per_second
  var follower = at_ten()
  for _ in 0..7 * ticks.per_second { _ = follower.advance(dozed_to(due), moment(10)) }
  expect follower.shown == due
}

test "a long hurry keeps to one time of day until its last two days" {
  due = 100 * ticks.per_day + 777
  var follower = at_ten()
  while due - follower.shown >= 2 * ticks.per_day {
    expect follower.advance(dozed_to(due), moment(10))[0].tick % ticks.per_day == 10
  }
}

test "a skip to the next call ends after a second, and a longer doze after three" {
  (to, taken) = each((ticks.at(0, 21), 25), (ticks.per_hour, 75), (12_000_000, 75))
  var follower = at_ten()
  expect heard(follower.advance(dozed_to(to), moment(10 + taken - 1))) == []
  expect follower.is_hurrying()
  expect heard(follower.advance(dozed_to(to), moment(10 + taken))) == [to + taken]
}

test "a second doze doesn't put off the end of the first" {
  var follower = at_ten(), setting = dozed_to(12_000_000)
  _ = follower.advance(setting, moment(10))
  setting.doze_to(24_000_000, moment(80))
  expect heard(follower.advance(setting, moment(85))) == [24_000_005]
}

test "the first evening begins at 21:14, and an hour takes two minutes" {
  opened = Clock.now()
  expect ticks.clock_text(Setting(opened).tick_at(opened + 2m)) == "22:14"
}
