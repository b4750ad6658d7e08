// A tune, drawn as it would be punched in a piano roll.
import ../world/tune { Note, Tune }

const beat_width = 10

fn height(tune: Tune, note: Note) -> F64 {
  pitches = tune.notes.map(it => it.pitch).sorted()
  middle = F64(pitches[0] + pitches[pitches.size - 1]) / 2.0
  (22.0 - 2.7 * (F64(note.pitch) - middle)).round_to(1)
}

// The shape of some notes in words, for someone who can't see them.
fn shape(notes: [Note]) -> Text {
  if notes.is_empty() { return "No notes yet" }
  moves = List.filled_by(notes.size - 1, i => {
    rise = notes[i + 1].pitch - notes[i].pitch
    if rise > 0 { ", up" } else if rise < 0 { ", down" } else { ", same" }
  })

  "A note{moves.join("")}"
}

// `notes` are the notes of the tune that are to be shown.
pub view Staff(tune: Tune, notes: List<Note>) {
  live left = (170 - tune.beats() * beat_width) / 2

  <svg class="staff" viewBox="0 0 170 44" role="img" aria-label={shape(notes)}>
    <path
      d="M0 6h170M0 14h170M0 22h170M0 30h170M0 38h170"
      stroke="currentColor"
      stroke-width="0.4"
      opacity="0.4"
    />
    for note in notes key note.start {
      <rect
        x={@left + note.start * beat_width}
        y={height(tune, note) - 2.5}
        width={note.beats * beat_width - 2}
        height="5"
        rx="2.5"
        fill="currentColor"
      />
    }
  </svg>
}

pub view WholeTune(tune: Tune) { <Staff tune={tune} notes={tune.notes}/> }
