// The listener's practice oscillator, which plays a tune from the handbook. It's a tiny transmitter
// that drowns out one channel, so that even this sound appears in the picture.
import ../world/stations { StationId, stations }
import ../world/ticks { Tick }
import ./air { Air }
import ./calls
import ./voices

// The sound is made a little ahead of the picture, and would miss a first note that came at once.
const warm_up_ticks = 8

pub data Rehearsal { id: StationId, hz: Int, began: Tick }

pub fn Rehearsal.is_playing(self, tick: Tick) -> Bool {
  tune_ticks = stations[@id].signature.beats() * calls.beat_ticks
  @began <= tick < @began + warm_up_ticks + tune_ticks + voices.ring_ticks
}

// The air as the set receives it.
pub fn air_with(rehearsal: Rehearsal?, tick: Tick) -> Air {
  claim result.tick == tick
  claim every id, station in stations { result.strengths[id] == station.strength(tick) }

  var now = Air.at(tick)
  if rehearsal is some(it) and it.is_playing(tick) {
    now.lines.retain(line => F64((line.hz - it.hz).abs()) > voices.highest_hz)
    now.add_carrier(it.hz, 0.8)
    now.add_sidebands(it.hz, calls.signature(stations[it.id], tick - it.began - warm_up_ticks), 0.8)
  }

  now
}
