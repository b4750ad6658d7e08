// The device's clock. A page test can't hold up the page's timers, so it stalls the page by moving
// this on between two of them.
pub port DeviceClock {
  reading(real: Moment) -> Moment
}

pub data RealClock {}

pub RealClock is DeviceClock {
  fn reading(self, real: Moment) -> Moment { real }
}

pub fn moment() -> Moment { DeviceClock.reading(Clock.now()) }
