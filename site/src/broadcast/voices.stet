// Instruments, as the handful of pure tones that each one makes.
import ../world/station { Instrument }

// A transmitter passes nothing higher than this.
pub const highest_hz = 3200.0

// One pure tone, during one tick. A level of 1 is as strong as the station's carrier.
pub data Partial { hz: F64, level: F64 }

// A note dies away within this many ticks of its end.
pub const ring_ticks = 24

// Each overtone's ratio to the note, and its share of the sound.
table overtones(instrument: Instrument) -> List<(F64, F64)> {
  :music_box  => [(1.0, 0.9), (3.01, 0.18)]
  :bells      => [(1.0, 0.7), (2.0, 0.25), (2.76, 0.15)]
  :strings    => [(1.0, 0.7), (2.0, 0.35), (3.0, 0.2)]
  :marimba    => [(1.0, 1.0), (3.98, 0.25)]
  :flute      => [(1.0, 0.6), (2.0, 0.08)]
  :reed       => [(1.0, 0.42), (2.0, 0.16), (3.0, 0.18)]
  :oscillator => [(1.0, 0.55)]
}

// How many ticks a struck note takes to fall to about a third. Other notes are held steady.
table decay_ticks(instrument: Instrument) -> F64? {
  :music_box                     => 11.0
  :bells                         => 16.0
  :strings                       => 9.0
  :marimba                       => 6.0
  :flute or :reed or :oscillator => none
}

fn envelope(instrument: Instrument, ratio: F64, age: Int, length: Int) -> F64 {
  if decay_ticks(instrument) is some(decay) {
    damping = (F64(length + ring_ticks - age) / F64(ring_ticks)).clamp(0.0, 1.0)
    return (-F64(age) * ratio.sqrt() / decay).exp() * damping * damping
  }

  // A held note swells, and stops a tick early so that the next one can be told from it.
  if age >= length - 1 { 0.0 } else if age == 0 { 0.7 } else { 1.0 + 0.07 * F64(age).sin() }
}

// The sound of a note that began `age` ticks ago, and lasts for `length` ticks.
pub fn play(instrument: Instrument, hz: F64, level: F64, age: Int, length: Int) -> List<Partial> {
  if age < 0 or age >= length + ring_ticks { return [] }
  var partials = List<Partial>()
  for (ratio, share) in overtones(instrument) {
    left = level * share * envelope(instrument, ratio, age, length)
    if left > 0.01 and hz * ratio <= highest_hz {
      partials.push(Partial { hz: hz * ratio, level: left })
    }
  }

  partials
}
