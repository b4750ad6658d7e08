import ../broadcast/air { Line }

test "every tone that's heard is drawn brighter than any hiss" (
  tick: u32,
  dial: Tuning,
  width: Width,
) {
  now = Air.at(tick)
  shown = dial.strip() else dial
  shades = row(now, shown, width)
  for tone in hearing.tones(now, dial.hz) {
    expect shown.column(tone.line.hz, width) is some(column) and shades[column] > brightest_hiss
  }
}

test "hiss is a grain that changes, and a crash of static brightens the whole row" {
  dial = Tuning { hz: 6_100_000, span: 8000 }
  quiet = row(Air { tick: 1 }, dial, 200)
  expect quiet.all(pixel => 0 < pixel <= brightest_hiss)
  expect quiet != row(Air { tick: 2 }, dial, 200)
  for x, pixel in row(Air { tick: 1, crash: 0.01 }, dial, 200) { expect pixel > quiet[x] }
}

test "no hiss is brighter than its limit" { expect grain.all(pixel => pixel <= brightest_hiss) }

test "a line dims as it fades, and lights only its own part of the row" {
  dial = Tuning { hz: 6_100_000, span: 8000 }
  quiet = row(Air { tick: 1 }, dial, 200)
  var stronger = 256
  for level in [10_000, 5000, 500, 50, 20] {
    shades = row(Air { tick: 1, lines: [Line { voice: 0, hz: 6_100_000, level }] }, dial, 200)
    expect shades[100] < stronger
    expect shades[..99] == quiet[..99] and shades[102..] == quiet[102..]
    stronger = shades[100]
  }
}

test "a brighter shade never gets a darker color, and the faintest line stands well out" {
  lightness = colored(List.filled_by(256, i => u8(i)))
    .chunks(4)
    .map(pixel => 2 * Int(pixel[0]) + 7 * Int(pixel[1]) + Int(pixel[2]))
  expect lightness == lightness.sorted()
  expect 2 * lightness[dimmest_line] > 3 * lightness[brightest_hiss]
}

expect colored([0, 170]) == [5, 8, 18, 255, 238, 182, 82, 255]
