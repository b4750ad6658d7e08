// Scales, and the short tunes that are written in them.

pub type Scale = major | minor | lydian | hijaz | pentatonic | minor_pentatonic | hirajoshi

pub table Scale.steps(self) -> List<Int> {
  :major            => [0, 2, 4, 5, 7, 9, 11]
  :minor            => [0, 2, 3, 5, 7, 8, 10]
  :lydian           => [0, 2, 4, 6, 7, 9, 11]
  :hijaz            => [0, 1, 4, 5, 7, 8, 10]
  :pentatonic       => [0, 2, 4, 7, 9]
  :minor_pentatonic => [0, 3, 5, 7, 10]
  :hirajoshi        => [0, 2, 3, 7, 8]
}

// How far a degree is above the keynote, which is degree 0. Degrees go on into other octaves.
pub fn Scale.semitones(self, degree: Int) -> Int {
  steps = @steps()
  12 * degree.floor_div(steps.size) + steps[degree.floor_mod(steps.size)]
}

// The pitch is a MIDI number, in which 60 is middle C. The start and the length are in beats.
pub data Note { pitch: Int, start: Int, beats: Int }

pub fn Note.hz(self) -> F64 { 440.0 * (F64(@pitch - 69) / 12.0).exp2() }

pub data Tune { keynote: Int, scale: Scale, notes: List<Note> }

// Reads numbered notation, such as "1 3 5-". The keynote is 1, and each dash adds a beat.
pub fn Tune.new(keynote: Int, scale: Scale, written: Str) -> Tune {
  var notes = List<Note>(), start = 0
  for word in written.words() {
    number = word[0].to_digit(10) else panic("each note begins with a digit")
    notes.push(Note { pitch: keynote + scale.semitones(Int(number) - 1), start, beats: word.size })
    start += word.size
  }

  Tune { keynote, scale, notes }
}

pub fn Tune.beats(self) -> Int { @notes.sum(note => note.beats) }

// The position of the note that's being played on this beat.
pub fn Tune.note_at(self, beat: Int) -> Size? {
  @notes.find_where(note => note.start <= beat < note.start + note.beats)
}
