// The band's clock. Time moves in ticks, and each tick is one row of the picture and one slice of
// the sound. A minute on the band takes two real seconds, so its day takes 48 real minutes.

// Ticks since the midnight before the listener's first evening.
pub type Tick = Int

pub const tick_ms = 40
pub const per_second = 1000 / tick_ms
pub const per_minute = 2 * per_second
pub const per_hour = 60 * per_minute
pub const per_day = 24 * per_hour

pub fn at(hour: Int, minute: Int) -> Tick { hour * per_hour + minute * per_minute }

pub fn hour_of(tick: Tick) -> Int {
  claim 0 <= result < 24

  tick.floor_mod(per_day) / per_hour
}

pub fn start_of_minute(tick: Tick) -> Tick { tick - tick.floor_mod(per_minute) }

// How much of the day has gone, from 0 at midnight up to 1.
pub fn day_fraction(tick: Tick) -> F64 { F64(tick.floor_mod(per_day)) / F64(per_day) }

// Nights are counted from noon to noon, so that midnight doesn't cut one in two.
pub fn night_of(tick: Tick) -> Int { tick.floor_div(per_day) + hour_of(tick) / 12 }

pub fn clock_text(tick: Tick) -> Text {
  minute = tick.floor_mod(per_hour) / per_minute
  "{hour_of(tick).zero_pad(2)}:{minute.zero_pad(2)}"
}
