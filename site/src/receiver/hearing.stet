// What the set makes of the air. Each line near the needle is heard as a tone, whose pitch is its
// distance from the needle. So a carrier whistles lower and lower as it's tuned in, and its music
// is garbled until the set locks on.
import ../broadcast/air { Air, Line }
import ../world/stations { StationId, station_ids, stations }
import ./tuning { Hz, reach_hz }

// The set locks on to a station that's this near to the needle.
pub const lock_hz = 250

const lowest_pitch = 40

pub data Tone { line: Line, pitch: Int, loudness: F64 }

pub fn locked_station(air: Air, needle: Hz) -> StationId? {
  station_ids.first_where(
    id => air.strengths[id] > 0 and (stations[id].hz() - needle).abs() <= lock_hz
  )
}

pub fn tones(air: Air, needle: Hz) -> List<Tone> {
  claim every tone in result {
    air.lines.has(tone.line) and needle - reach_hz < tone.line.hz < needle + reach_hz
  }

  // Nothing near the needle goes unheard, unless it's too low to hear once the set has locked on.
  claim every line in air.lines {
    if 290 <= (line.hz - needle).abs() < 4000 {
      any tone in result { tone.line == line }
    }
  }

  // A tone's pitch is as far from the needle as it's drawn, give or take the lock.
  claim every tone in result { -250 <= tone.pitch - (tone.line.hz - needle).abs() <= 250 }

  center = locked_station(air, needle).map(id => stations[id].hz()) else needle
  var heard = List<Tone>()
  for line in air.lines {
    pitch = (line.hz - center).abs()
    if needle - reach_hz < line.hz < needle + reach_hz and pitch >= lowest_pitch {
      heard.push(Tone { line, pitch, loudness: loudness(line, needle) })
    }
  }

  heard
}

// The strongest signal that the set picks up, from 0 to 1.
pub fn signal(air: Air, needle: Hz) -> F64 {
  air.lines.map(line => loudness(line, needle)).max() else 0.0
}

fn loudness(line: Line, needle: Hz) -> F64 {
  away = min(1.0, F64((line.hz - needle).abs()) / F64(reach_hz))
  F64(line.level) / F64(air.loudest) * (1.0 - away * away).powi(2)
}
