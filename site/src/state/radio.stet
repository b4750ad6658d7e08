// The set's controls.
import ../receiver/tuning { Tuning }

pub var dial = Tuning { hz: 6_165_000, span: 160_000 }
