// The notes of signature tunes that the listener has taken down. A tune that's cut short can be
// finished at a later call.
import ../broadcast/air { Air }
import ../broadcast/calls
import ../receiver/hearing
import ../receiver/tuning { Hz }
import ../world/reception { readable }
import ../world/stations { StationId, stations }
import ../world/tune { Note }

pub type Notes { heard: Set<(StationId, Int)> }

pub fn Notes.new() -> Notes {
  claim result.heard.is_empty()

  Notes { heard: Set() }
}

pub fn Notes.has(self, id: StationId, position: Int) -> Bool { @heard.has((id, position)) }

pub fn Notes.taken_from(self, id: StationId) -> List<Note> {
  var taken = List<Note>()
  for position, note in stations[id].signature.notes {
    if @has(id, position) { taken.push(note) }
  }

  taken
}

pub fn Notes.is_whole(self, id: StationId) -> Bool {
  claim result == every position in 0..stations[id].signature.notes.size { @has(id, position) }

  for position in 0..stations[id].signature.notes.size {
    if not @has(id, position) { return false }
  }

  true
}

pub fn Notes.listen(edit self, air: Air, needle: Hz) {
  // A note is taken down only while it's being played, by a readable station under the needle.
  claim every (id, position) in @heard {
    (old self).has(id, position)
      or (air.strengths[id] >= readable
        and -250 <= stations[id].hz() - needle <= 250
        and calls.note_at(stations[id], air.tick) == position)
  }

  // Such a note is always taken down, and none is ever lost by listening.
  claim every id: StationId {
    if air.strengths[id] >= readable
        and -250 <= stations[id].hz() - needle <= 250
        and calls.note_at(stations[id], air.tick) is some(position) {
      @has(id, position)
    }
  }

  claim every (id, position) in old @heard { @has(id, position) }

  id = hearing.locked_station(air, needle) else return
  position = calls.note_at(stations[id], air.tick) else return
  if air.strengths[id] >= readable { @heard.add((id, position)) }
}

pub fn Notes.tear_up(edit self, id: StationId) {
  // This loses all of one tune, and nothing else.
  claim every (other, position) in @heard { other != id and (old self).has(other, position) }
  claim every (other, position) in old @heard { other == id or @has(other, position) }

  @heard.retain(it => it.0 != id)
}
