import ./ticks { at }

test "a session opens and closes on the very tick" {
  sessions = [Session(6, 9)]
  times = [at(6, 0) - 1, at(6, 0), at(9, 0) - 1, at(9, 0)]
  expect times.map(tick => is_on_air(sessions, tick)) == [false, true, true, false]
}

test "a session can run through midnight, on any day" {
  midnight = each(-3, 0, 1, 1_000_000) * ticks.per_day
  sessions = [Session(22, 2), Session(12, 13)]
  hours = List.filled_by(24, hour => hour)
  expect hours.filter(hour => is_on_air(sessions, midnight + at(hour, 30))) == [0, 1, 12, 22, 23]
}

test "an empty timetable is never on the air" (tick: Tick) { expect not is_on_air([], tick) }

expect Session(22, 2).text() == "22:00–02:00"
