// The notes of signature tunes that the listener has taken down. A tune that's cut short can be
// finished at a later call.
import json { Json }
import ../broadcast/air { Air }
import ../broadcast/calls
import ../receiver/hearing
import ../receiver/tuning { Hz }
import ../world/reception { readable }
import ../world/stations { StationId, stations }
import ../world/ticks { Tick }
import ../world/tune { Note }

// One note that was taken down. Like a card, it's saved with its station's call sign.
pub data Mark { call_sign: Text, position: Int, heard_at: Tick }
pub Mark is Json

// The oldest comes first.
pub type Notes { marks: List<Mark> }
pub Notes is Json

pub fn Notes.new() -> Notes {
  claim result.marks.is_empty()

  Notes { marks: [] }
}

pub fn Notes.has(self, id: StationId, position: Int) -> Bool {
  @marks.any(mark => mark.call_sign == stations[id].call_sign and mark.position == position)
}

// When the latest of a tune's notes was taken down.
pub fn Notes.last_heard_at(self, id: StationId) -> Tick? {
  @marks.last_where(mark => mark.call_sign == stations[id].call_sign)?.heard_at
}

pub fn Notes.taken_from(self, id: StationId) -> List<Note> {
  var taken = List<Note>()
  for position, note in stations[id].signature.notes {
    if @has(id, position) { taken.push(note) }
  }

  taken
}

pub fn Notes.is_whole(self, id: StationId) -> Bool {
  claim result == every position in 0..stations[id].signature.notes.size { @has(id, position) }

  for position in 0..stations[id].signature.notes.size {
    if not @has(id, position) { return false }
  }

  true
}

pub proof fn call_signs_differ() {
  claim every a: StationId {
    every b: StationId { a == b or stations[a].call_sign != stations[b].call_sign }
  }
}

pub fn Notes.listen(edit self, air: Air, needle: Hz) {
  // A note is taken down only while it's being played, by a readable station under the needle.
  claim every id: StationId {
    every position: Int {
      not @has(id, position)
        or (old self).has(id, position)
        or (air.strengths[id] >= readable
          and -250 <= stations[id].hz() - needle <= 250
          and calls.note_at(stations[id], air.tick) == position)
    }
  }

  claim every mark in @marks { (old @marks).has(mark) or mark.heard_at == air.tick }

  // Such a note is always taken down, and none is ever lost by listening.
  claim every id: StationId {
    if air.strengths[id] >= readable
        and -250 <= stations[id].hz() - needle <= 250
        and calls.note_at(stations[id], air.tick) is some(position) {
      @has(id, position)
    }
  }

  claim every i, mark in old @marks { @marks.get(i) == mark }

  proof call_signs_differ()
  id = hearing.locked_station(air, needle) else return
  position = calls.note_at(stations[id], air.tick) else return
  if air.strengths[id] >= readable and not @has(id, position) {
    @marks.push(Mark { call_sign: stations[id].call_sign, position, heard_at: air.tick })
  }
}

pub fn Notes.tear_up(edit self, id: StationId) {
  // This loses all of one tune, and nothing else.
  claim every other: StationId {
    every position: Int {
      @has(other, position) == (other != id and (old self).has(other, position))
    }
  }

  @marks.retain(mark => mark.call_sign != stations[id].call_sign)
}

pub spec fn Notes.has_from_call(self, id: StationId, position: Int, now: Tick) -> Bool {
  any mark in @marks {
    mark.call_sign == stations[id].call_sign
      and mark.position == position
      and mark.heard_at.floor_div(20 * ticks.per_minute) == now.floor_div(20 * ticks.per_minute)
  }
}

// Just the notes that were heard in the call that had last begun by `now`.
pub fn Notes.of_call(self, now: Tick) -> Notes {
  claim every id: StationId {
    every position: Int {
      result.has(id, position) == @has_from_call(id, position, now)
    }
  }

  Notes { marks: @marks.filter(mark => calls.share_a_call(mark.heard_at, now)) }
}

pub fn Notes.joined(self, other: Notes) -> Notes {
  claim every mark: Mark {
    result.marks.has(mark) == (@marks.has(mark) or other.marks.has(mark))
  }

  Notes { marks: @marks + other.marks.filter(mark => not @marks.has(mark)) }
}
