import ../world/ticks { Tick, at }

// Radio Karafuu is on 6,165 kHz, and its tune has ten notes.
const karafuu: StationId = 10

fn Notes.listen_from(edit self, from: Tick, until: Tick, needle: Hz = 6_165_000) {
  for tick in from..until { @listen(Air.at(tick), needle) }
}

test "a tune that's joined late is finished at the next call" {
  var notes = Notes()
  notes.listen_from(at(21, 0) + 27, at(21, 20))
  expect notes.taken_from(karafuu).size == 7
    and not notes.has(karafuu, 2)
    and not notes.is_whole(karafuu)
  notes.listen_from(at(21, 20), at(21, 20) + 19)
  expect notes.is_whole(karafuu)
}

test "nothing is taken down off frequency, in daylight, off the air or from a mere trace" {
  var notes = Notes()
  notes.listen_from(at(21, 0), at(21, 4), needle: 6_165_300)
  notes.listen_from(at(17, 0), at(17, 4))
  notes.listen_from(at(24, 0), at(24, 4), needle: 6_150_000)
  expect 0 < stations[karafuu].strength(at(17, 2)) < readable
  expect notes.marks.is_empty()
}

test "tearing up one tune leaves the others" {
  var notes = Notes()
  notes.listen_from(at(21, 0), at(21, 4))
  notes.listen_from(at(21, 20), at(21, 24), needle: 6_012_000)
  notes.tear_up(karafuu)
  expect notes.taken_from(karafuu).is_empty() and notes.is_whole(0)
}

// This is what the limit for "too faint" is for, wherever it's set.
test "a station that's strong enough to take down has notes that can be heard, even in a fade" {
  station = stations[each(0..stations.size)]
  for call in 0..10 * ticks.per_day by calls.interval {
    for note in station.signature.notes {
      tick = call + note.start * calls.beat_ticks + 1
      if not (readable <= station.strength(tick) < readable + 20) { continue }
      pitch = note.hz().round().to_int_clamped()
      expect hearing.tones(Air.at(tick), Hz(station.hz())).any(tone => tone.pitch == pitch)
    }
  }
}
