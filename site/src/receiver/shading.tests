import ./hearing

test "every tone that's heard is drawn brighter than any hiss" (
  tick: u32,
  dial: Tuning,
  width: Width,
) {
  now = Air.at(tick)
  shades = row(now, dial, width)
  for tone in hearing.tones(now, dial.hz) {
    expect dial.column(tone.line.hz, width) is some(column) and shades[column] > brightest_hiss
  }
}

test "hiss is a grain that changes, and a crash of static brightens the whole row" {
  dial = Tuning { hz: 6_100_000, span: 8000 }
  quiet = row(Air { tick: 1 }, dial, 200)
  expect quiet.all(pixel => 0 < pixel <= brightest_hiss)
  expect quiet != row(Air { tick: 2 }, dial, 200)
  for x, pixel in row(Air { tick: 1, crash: 0.01 }, dial, 200) { expect pixel > quiet[x] }
}

expect colored([0, 170]) == [5, 8, 18, 255, 238, 182, 82, 255]
