// The notes that the listener has taken down, which all tabs share.
import storage
import ../broadcast/air { Air }
import ../logging/notes { Notes }
import ../receiver/tuning { Hz }
import ../world/stations { StationId }

// The notes that count toward a card, which may come from several calls.
live saved_card_notes =
  storage.slot("night-dial.notes", Notes(), area: :unsent, shows_notice: false)

pub live card_notes = @saved_card_notes.value

// The notes that count toward a stamp, which have to come from one call. Each tab keeps its own
// too, since one that's undone by another tab's save can't be made up at the next call.
var own_stamp_notes = Notes()
live saved_stamp_notes = storage.slot("night-dial.call-notes", Notes(), shows_notice: false)
pub live stamp_notes = @own_stamp_notes.joined(@saved_stamp_notes.value)

// Returns whether there was a new note.
pub fn take_down_for_card(air: Air, needle: Hz) -> Bool {
  // Most ticks bring no new note, and needn't be saved. If another tab's save overwrites this one,
  // the note is new again at the next tick.
  var after = copy @card_notes
  after.listen(air, needle)
  if after == @card_notes { return false }
  @saved_card_notes.change(it => it.listen(air, needle))
  true
}

// Returns the notes of this call so far.
pub fn take_down_for_stamp(air: Air, needle: Hz) -> Notes {
  before = @stamp_notes.of_call(air.tick)
  var heard = copy before
  heard.listen(air, needle)
  @own_stamp_notes = heard
  if heard != before {
    @saved_stamp_notes.change(it => it = heard.joined(it).of_call(air.tick))
  }

  heard
}

pub fn tear_up(id: StationId) { @saved_card_notes.change(it => it.tear_up(id)) }
