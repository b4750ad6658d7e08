test "a clock that's a little behind shows every tick that it missed" {
  expect next_ticks(10, 10) == []
  expect next_ticks(10, 13) == [11, 12, 13]
}

test "a clock hurries once it's more than two seconds behind" {
  expect not is_far_behind(10, 60) and is_far_behind(10, 61)
  expect next_ticks(10, 61) == [60]
}

test "the band follows a real clock that's been set back" { expect next_ticks(9000, 13) == [13] }

test "even a month's sleep is caught up within a few seconds" {
  due = 30 * 24 * 3600 * ticks.per_second
  var shown = 0
  for _ in 0..7 * ticks.per_second { shown = next_ticks(shown, due).last() else shown }
  expect shown == due
}

test "a long hurry keeps to one time of day until its last two days" {
  due = 100 * ticks.per_day + 777
  var shown = 0
  while due - shown >= 2 * ticks.per_day {
    shown = next_ticks(shown, due)[0]
    expect shown % ticks.per_day == 0
  }
}

test "a hurry ends at once when it's overdue" {
  expect next_ticks(0, 12_000_000) == [13 * ticks.per_day]
  expect next_ticks(0, 12_000_000, is_late: true) == [12_000_000]
  expect next_ticks(10, 13, is_late: true) == [11, 12, 13]
}

test "a skip to the next call is overdue after a second, and a longer doze after three" {
  expect [999ms, 1s].map(taken => is_overdue(ticks.at(0, 21), taken)) == [false, true]
  expect [2999ms, 3s].map(taken => is_overdue(ticks.per_hour, taken)) == [false, true]
}

test "the first evening begins at 21:14, and an hour takes two minutes" {
  now = Clock.now()
  expect ticks.clock_text(Setting(now).tick_at(now + 2m)) == "22:14"
}
