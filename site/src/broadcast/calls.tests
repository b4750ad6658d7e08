import ../world/stations { station_count, stations }
import ../world/ticks { at }

test "calls come three times an hour" {
  expect [at(21, 0) - 1, at(21, 0), at(21, 39)].map(next_after)
    == [at(21, 0), at(21, 20), at(21, 40)]
}

test "the loudest sound in a call is the note that the tune has reached" {
  station = stations[each(0..station_count)]
  for position, note in station.signature.notes {
    age = note.start * beat_ticks + 1
    expect signature(station, age).max_by(partial => partial.level)?.hz == note.hz()
    expect note_at(station, at(22, 40) + age) == position
  }
}

test "every signature has died away by the end of its call" {
  station = stations[each(0..station_count)]
  expect signature(station, length).is_empty()
  expect note_at(station, length) is none
}
