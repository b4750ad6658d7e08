// On the hour, and at twenty and forty minutes past, every station calls with its signature tune.
import ../world/station { Station }
import ../world/ticks { Tick }
import ./voices { Partial }

pub const interval = 20 * ticks.per_minute

// The time that's set aside for a call.
pub const length = 180

pub const beat_ticks = 9

pub fn since_last(tick: Tick) -> Int { tick.floor_mod(interval) }

pub fn next_after(tick: Tick) -> Tick { tick - since_last(tick) + interval }

// Whether no call begins between two ticks.
pub fn share_a_call(a: Tick, b: Tick) -> Bool { a.floor_div(interval) == b.floor_div(interval) }

// The sound of a station's signature, `age` ticks after it began.
pub fn signature(station: Station, age: Int) -> List<Partial> {
  station.signature.notes.flat_map(note => {
    (start, ticks_held) = (note.start * beat_ticks, note.beats * beat_ticks)
    voices.play(station.instrument, note.hz(), 1.0, age - start, ticks_held)
  })
}

// Which note of its signature a station that's on the air is playing.
pub fn note_at(station: Station, tick: Tick) -> Size? {
  station.signature.note_at(since_last(tick) / beat_ticks)
}
