import time
import ./ticks { at, per_day }

test "the date changes at midnight, and comes round again after 365 days" {
  expect [at(21, 14), per_day - 1, per_day, -1, year + at(21, 14)].map(date_text)
    == ["21 October", "21 October", "22 October", "20 October", "21 October"]
}

test "every year has the dates and seasons of a real one that isn't a leap year" {
  years = each(-2, 0, 3, 1_000_000)
  first = time.Date { year: 2025, month: 10, day: 21 }
  for day in 0..365 {
    real = first.plus_days(day) else panic("it's within a year")
    for tick in [0, per_day - 1].map(it => years * year + day * per_day + it) {
      expect date_text(tick) == "{real.day} {month_names[real.month - 1]}"
      expect season_of(tick).name == ["winter", "spring", "summer", "autumn"][real.month % 12 / 3]
    }
  }
}

test "any time has a date" (tick: Tick) { expect not date_text(tick).is_empty() }
