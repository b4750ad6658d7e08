// The band's year, which always has 365 days.
import time { month_names }
import ./ticks { Tick }

pub const days_in_year = 365
pub const year = days_in_year * ticks.per_day

// The band's first day is 21 October, which is this many days after 1 January.
const first_day = 293

// How many days of the year have gone when each month begins.
const month_starts = [0, 31, 59, 90, 120, 151, 181, 212, 243, 273, 304, 334]

pub table Season | title: Str {
  winter         | "Winter"
  spring         | "Spring"
  summer         | "Summer"
  autumn         | "Autumn"
}

// This is 0 on 1 January.
fn day_of_year(tick: Tick) -> Int {
  (tick.floor_div(ticks.per_day) + first_day).floor_mod(days_in_year)
}

// This is 0 in January.
fn month_of(tick: Tick) -> Int {
  day = day_of_year(tick)
  month_starts.count(start => start <= day) - 1
}

pub fn date_text(tick: Tick) -> Text {
  month = month_of(tick)
  "{day_of_year(tick) - month_starts[month] + 1} {month_names[month]}"
}

pub fn season_of(tick: Tick) -> Season {
  // Winter begins 41 days after the first midnight. It has 90 days, and the next two have 92 each.
  spec day = (tick.floor_div(ticks.per_day) - 41).floor_mod(365)
  claim (result == :winter) == (day < 90)
  claim (result == :spring) == (90 <= day < 182)
  claim (result == :summer) == (182 <= day < 274)

  match month_of(tick) {
    2..=4 => :spring
    5..=7 => :summer
    8..=10 => :autumn
    else => :winter
  }
}
