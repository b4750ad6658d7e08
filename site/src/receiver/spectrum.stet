// One row of the picture, before it's colored.
import ../broadcast/air { Air, faintest }
import ./hearing
import ./tuning { Tuning, Width }

// The level of the strongest line in each column.
pub fn levels(air: Air, tuning: Tuning, width: Width) -> List<Int> {
  claim result.size == width
  claim every line in air.lines {
    if tuning.column(line.hz, width) is some(column) { result[column] >= line.level }
  }

  var row = List.filled(width, 0)
  for line in air.lines {
    column = tuning.column(line.hz, width) else continue
    row[column] = max(row[column], line.level)
  }

  row
}

// Every tone that's heard lights its column of the picture, or of the strip if there is one,
// wherever the listener is looking, at any zoom and on any screen.
pub proof fn whatever_is_heard_is_seen(air: Air, tuning: Tuning, width: Width) {
  spec shown = tuning.strip() else tuning
  claim every tone in hearing.tones(air, tuning.hz) {
    shown.column(tone.line.hz, width) is some(column)
      and levels(air, shown, width)[column] >= faintest
  }
}
