test "numbered notation gives pitches and lengths" {
  expect Tune(60, :minor, "1 3- 8--").notes == [
    Note { pitch: 60, start: 0, beats: 1 },
    Note { pitch: 63, start: 1, beats: 2 },
    Note { pitch: 72, start: 3, beats: 3 },
  ]
}

test "each beat belongs to one note, until the tune ends" {
  tune = Tune(60, :major, "1 3- 5")
  expect [-1, 0, 1, 2, 3, 4].map(beat => tune.note_at(beat)) == [none, 0, 1, 1, 2, none]
}

expect Scale.pentatonic.semitones(-1) == -3
expect Note { pitch: 81, start: 0, beats: 1 }.hz() == 880.0
