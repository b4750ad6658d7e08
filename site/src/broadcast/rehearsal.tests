import ../world/ticks { at }

// Skerry Light's tune, which begins at 880 Hz, is played over Radio Karafuu.
const rehearsal = Rehearsal { id: 1, hz: 6_165_000, began: at(21, 10) }

test "a rehearsal takes the place of the station under it" {
  lines =
    air_with(rehearsal, at(21, 10) + 10).lines.filter(line => (line.hz - 6_165_000).abs() < 4000)
  expect lines.map(line => line.hz) == [6_165_000, 6_164_120, 6_165_880]
}

test "the air is untouched before and after" {
  tick = at(21, 10) + each(-1, 200)
  expect air_with(rehearsal, tick) == Air.at(tick)
}

test "the rest of the band carries on under a rehearsal" {
  tick = at(21, 10) + 10
  beside = Air.at(tick).lines.filter(line => (line.hz - 6_165_000).abs() >= 4000)
  expect beside.size > 11
  expect air_with(rehearsal, tick).lines.filter(line => (line.hz - 6_165_000).abs() >= 4000)
    == beside
}

test "a rehearsal plays every note of the tune that was asked for, and lets the last ring out" {
  id = StationId(each(0..stations.size))
  practice = Rehearsal { id, hz: 6_035_000, began: at(21, 10) }
  first_note = practice.began + warm_up_ticks
  for note in stations[id].signature.notes {
    now = air_with(practice, first_note + note.start * 9 + 1)
    above = now.lines.filter(line => 6_035_000 < line.voice < 6_039_000)
    expect above.max_by(line => line.level)?.hz == 6_035_000 + note.hz().round().to_int_clamped()
  }

  for age in 0..200 {
    expect practice.is_playing(first_note + age) or calls.signature(stations[id], age).is_empty()
  }
}
