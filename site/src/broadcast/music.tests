import ../world/stations { stations }
import ./calls

test "every note is in its station's scale, and inside its bar" (seed: Int) {
  for station in stations {
    :music(rhythm) = station.format else continue
    (key, style) = (station.signature, style_of(rhythm))
    for number in 0..style.bars {
      bar = plan_bar(key.scale, style, Dice(seed), number)
      for note in melody(key, style, bar, 4) + backing(key, style, bar) {
        expect key.scale.steps().has((note.pitch - key.keynote).floor_mod(12))
        expect 0 <= note.start < style.backing.size
      }
    }
  }
}

test "a piece fills most of the time between calls, and has died away before the next" {
  for station in stations {
    :music(rhythm) = station.format else continue
    room = calls.interval - calls.length
    is_sounding =
      List.filled_by(room + 1, age => not sound(station, rhythm, Dice(1), age).is_empty())
    expect is_sounding.count(it => it) > room * 3 / 4
    expect not is_sounding[room]
  }
}

test "the opening phrase comes back, and the piece ends on its keynote" (seed: Int) {
  style = style_of(:waltz)
  expect plan_bar(:major, style, Dice(seed), 1) == plan_bar(:major, style, Dice(seed), 13)
  expect plan_bar(:major, style, Dice(seed), 19) is Bar { root: 0, anchor: 0, .. }
}
