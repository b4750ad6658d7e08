// Pictures that are sent as chords, one row at a time, and appear as the band scrolls. A signal is
// mirrored about its carrier, so pictures.txt has only the right half of each.
import ./voices { Partial }

const drawn: [u8] = embed "pictures.txt"
const rows: List<List<u8>> = drawn.split('\n').list().map(row => row.list())

pub const row_ticks = 12

pub fn sound(age: Int) -> List<Partial> {
  // The band scrolls downward, so the bottom row has to go first.
  row = rows.get(rows.size - 1 - age / row_ticks) else return []
  var partials = List<Partial>()
  for column, mark in row {
    if mark != '#' { continue }
    for half in 1..=2 {
      partials.push(Partial { hz: 110.0 * F64(2 * column + half), level: 0.13 })
    }
  }

  partials
}
