import ../world/ticks { at }

// Skerry Light's tune, which begins at 880 Hz, is played over Radio Karafuu.
const rehearsal = Rehearsal { id: 1, hz: 6_165_000, began: at(21, 10) }

test "a rehearsal takes the place of the station under it" {
  lines =
    air_with(rehearsal, at(21, 10) + 10).lines.filter(line => (line.hz - 6_165_000).abs() < 4000)
  expect lines.map(line => line.hz) == [6_165_000, 6_164_120, 6_165_880]
}

test "the air is untouched before and after" {
  tick = at(21, 10) + each(-1, 200)
  expect air_with(rehearsal, tick) == Air.at(tick)
}
