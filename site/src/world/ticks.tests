test "the clock turns over at midnight" {
  expect clock_text(at(9, 5)) == "09:05"
  expect clock_text(per_day - 1) == "23:59"
  expect clock_text(per_day) == "00:00"
  expect clock_text(-1) == "23:59"
}

test "a night lasts from one noon to the next" {
  expect [at(21, 0), at(27, 0), at(35, 59), at(36, 0)].map(night_of) == [1, 1, 1, 2]
}

test "a day takes 48 real minutes" { expect Duration.from_ms(per_day * tick_ms) == 48m }
