// The music between calls. Each piece is composed a bar at a time, from its station's scale and a
// throw of the dice, in phrases of four bars that go A, A, B, A.
import ../world/station { Instrument, Rhythm, Station }
import ../world/tune { Note, Scale, Tune }
import ./dice { Dice }
import ./voices { Partial }

// A pattern has a character for each beat of a bar. In the backing, B is the bass, C is a chord,
// and 3, 5 and 8 are single notes of that chord. In a melody, x starts a note and a dash holds it.
data Style { beat_ticks: Int, bars: Int, backing: Str, melodies: Str }

table style_of(rhythm: Rhythm) -> Style {
  :waltz   => Style { beat_ticks: 6, bars: 20, backing: "B.C.C.", melodies: "x-x-x- x--xx- xxx-x-" }
  :lullaby => Style { beat_ticks: 8, bars: 16, backing: "B583.8", melodies: "x--x-x x-xx-- x-xx-x" }
  :ripple  => Style { beat_ticks: 6, bars: 16, backing: "B583.835", melodies: "x-xxx-x- x--xxxx-" }
  :dance   => Style { beat_ticks: 5, bars: 20, backing: "B..C5.C.", melodies: "x--x-xx- xx-xx-x-" }
  :drone   => Style { beat_ticks: 8, bars: 12, backing: "B.5.8.8.", melodies: "x--xxx-- x-xx-xxx" }
}

// The degrees of a scale that have a perfect fifth above them, and so can carry a chord.
table chord_roots(scale: Scale) -> List<Int> {
  :major            => [3, 4, 5, 1]
  :minor            => [3, 4, 5, 2]
  :lydian           => [0]
  :hijaz            => [0, 1, 3]
  :pentatonic       => [1, 3, 4]
  :minor_pentatonic => [1, 2, 4]
  :hirajoshi        => [0, 3, 4]
}

// The root is a degree of the scale. So is the anchor, which is where the melody starts.
data Bar { dice: Dice, root: Int, anchor: Int, ends_phrase: Bool, ends_piece: Bool }

fn plan_bar(scale: Scale, style: Style, piece: Dice, number: Int) -> Bar {
  (phrase, place) = (number / 4, number % 4)
  is_bridge = phrase % 4 == 2
  dice = piece.at(if is_bridge { place + 4 } else { place })
  ends_piece = number == style.bars - 1
  is_home = ends_piece or (place == 0 and not is_bridge) or (place == 3 and phrase % 2 == 1)
  root = if is_home { 0 } else { dice.pick(chord_roots(scale)) }
  anchor = if ends_piece { 0 } else { dice.at(0).pick(chord_degrees(scale, root)) }
  Bar { dice, root, anchor, ends_phrase: place == 3, ends_piece }
}

// The degrees in the melody's octave that belong to a chord.
fn chord_degrees(scale: Scale, root: Int) -> List<Int> {
  List.filled_by(scale.steps().size, i => i + 1).filter(degree => {
    (scale.semitones(degree) - scale.semitones(root)).floor_mod(12) is 0 | 3 | 4 | 7
  })
}

// The melody walks from this bar's anchor toward the next one's, and rests at the end of a phrase.
fn melody(key: Tune, style: Style, bar: Bar, goal: Int) -> List<Note> {
  var notes = List<Note>(), degree = bar.anchor
  pattern = if bar.ends_phrase {
    "x---"
  } else {
    bar.dice.at(1).pick(style.melodies.words().list())
  }

  for beat, mark in pattern.bytes {
    if mark == '-' {
      notes[notes.size - 1].beats += 1
      continue
    }

    notes.push(Note { pitch: key.keynote + key.scale.semitones(degree), start: beat, beats: 1 })
    stray = bar.dice.at(beat + 2).pick([-1, 1])
    degree += if (goal - degree).abs() > 1 { (goal - degree).clamp(-1, 1) } else { stray }
  }

  notes
}

fn backing(key: Tune, style: Style, bar: Bar) -> List<Note> {
  root = key.scale.semitones(bar.root)
  bass = key.keynote + root - (if root > 4 { 24 } else { 12 })
  third = [4, 3].first_where(gap => key.scale.steps().has((root + gap) % 12)) else 0
  pattern = if bar.ends_piece { "BC" } else { style.backing }
  var notes = List<Note>()
  for beat, mark in pattern.bytes {
    gaps: List<Int> = match mark {
      'B' => [0]
      'C' => [7, 12 + third]
      '3' => [12 + third]
      '5' => [7]
      '8' => [12]
      else => []
    }

    for gap in gaps {
      notes.push(Note { pitch: bass + gap, start: beat, beats: 2 })
    }
  }

  notes
}

table accompanist(lead: Instrument) -> Instrument {
  :flute or :reed => :strings
  :bells          => :music_box
  else            => lead
}

// The sound of a piece, `age` ticks after it began.
pub fn sound(station: Station, rhythm: Rhythm, piece: Dice, age: Int) -> List<Partial> {
  (key, style) = (station.signature, style_of(rhythm))
  bar_ticks = style.backing.size * style.beat_ticks
  var partials = List<Partial>()

  // The bar before this one may still be ringing.
  for number in max(0, age / bar_ticks - 1)..min(age / bar_ticks + 1, style.bars) {
    bar = plan_bar(key.scale, style, piece, number)
    goal = plan_bar(key.scale, style, piece, number + 1).anchor
    into_bar = age - number * bar_ticks
    partials += perform(melody(key, style, bar, goal), station.instrument, 0.8, style, into_bar)
    partials += perform(
      backing(key, style, bar),
      accompanist(station.instrument),
      0.33,
      style,
      into_bar,
    )
  }

  partials
}

fn perform(
  notes: [Note],
  instrument: Instrument,
  level: F64,
  style: Style,
  age: Int,
) -> List<Partial> {
  notes.flat_map(note => {
    (start, length) = (note.start * style.beat_ticks, note.beats * style.beat_ticks)
    voices.play(instrument, note.hz(), level, age - start, length)
  })
}
