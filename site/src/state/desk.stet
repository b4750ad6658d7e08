// The listener's notepad and logbook.
import storage
import ../broadcast/air { Air }
import ../logging/logbook { Logbook, Report }
import ../logging/notes { Notes }
import ../logging/stamps { Stamp, Stamps }
import ../receiver/hearing
import ../receiver/tuning { Hz }
import ../world/calendar
import ../world/stations { StationId, station_ids }
import ./radio

live saved = storage.slot("night-dial.logbook", Logbook())

// A browser that's killed can lose its last minute of saves, but not in this area. The cards stay
// in the other too, since that's where earlier releases keep them and look for them.
live spare = storage.slot("night-dial.spare-logbook", Logbook(), area: :unsent, shows_notice: false)

pub live log = @saved.value.joined(@spare.value)
pub live card_count = station_ids.count(id => @log.has(id))
pub var card_in_hand: StationId? = none

live saved_stamps = storage.slot("night-dial.stamps", Stamps())

// Two tabs can earn stamps in the same tick, and then one's save of a slot can undo the other's.
// Records are saved one by one, and outlast a crash too.
live spare_stamps = storage.records<Stamp>("night-dial.spare-stamps", shows_notice: false)

pub live stamps = @saved_stamps.value.joined(@spare_stamps.all.values())

live saved_pad = storage.slot("night-dial.notes", Notes(), area: :unsent, shows_notice: false)
pub live pad = @saved_pad.value
var last_heard: StationId? = none

// The notes that count toward a stamp. Tabs share them, as they do the notepad's. Each keeps its
// own too, since one that's undone by another tab's save can't be made up at the next call.
var own_call_notes = Notes()
live saved_call_notes = storage.slot("night-dial.call-notes", Notes(), shows_notice: false)
pub live call_notes = @own_call_notes.joined(@saved_call_notes.value)

// The last report, if it was wrong, and where the needle was when it was sent.
pub data Mistake { report: Report, needle: Hz }
pub var mistake: Mistake? = none

// The station that the notepad is open at. Between stations, that's one whose tune is whole.
pub live subject: StationId? = match radio.locked {
  some(id) => id
  none => @log.next_to_name(@pad, @last_heard)
}

pub fn listen(air: Air, needle: Hz) {
  id = hearing.locked_station(air, needle) else return
  @last_heard = id
  if @stamps.is_owed(@log, id, calendar.season_of(air.tick)) { listen_for_stamp(id, air, needle) }
  if @pad.is_whole(id) { return }

  // Most ticks bring no new note, and needn't be saved. If another tab's save overwrites this one,
  // the note is new again at the next tick.
  var after = copy @pad
  after.listen(air, needle)
  if after == @pad { return }
  @saved_pad.change(it => it.listen(air, needle))
  if @pad.is_whole(id) and @mistake?.report.heard == id { @mistake = none }
}

fn listen_for_stamp(id: StationId, air: Air, needle: Hz) {
  before = @call_notes.of_call(air.tick)
  var heard = copy before
  heard.listen(air, needle)
  @own_call_notes = heard
  if heard != before {
    @saved_call_notes.change(it => it = heard.joined(it).of_call(air.tick))
  }

  if @stamps.earned_by(@log, heard, id, air.tick) is some(stamp) { keep(stamp) }
}

// A wrong name costs the notes, so that guessing is slower than listening.
pub fn identify(heard: StationId, named: StationId) {
  // Another tab may have torn the tune up since it was drawn.
  heard_at = @pad.last_heard_at(heard) else return
  report = Report { heard, named, heard_at }
  taken_down = @pad
  had_card = @log.has(heard)
  was_sent = @saved.change(it => it.send(report, taken_down))
  if was_sent and not had_card and @log.card_from(heard) is some(card) {
    keep(Stamp.first_on(card))
  }

  // The card may have come to another tab, while this one was frozen.
  if named == heard and @log.has(heard) {
    earned = @log
    @spare.change(it => it = earned.joined(it))
    @mistake = none
    pick_up_card(heard)
  } else {
    @mistake = Mistake { report, needle: radio.dial.hz }
    @saved_pad.change(it => it.tear_up(heard))
  }
}

fn keep(stamp: Stamp) {
  all = @stamps.joined([stamp])
  @spare_stamps.set("{stamp.call_sign} {stamp.heard_at}", stamp)
  @saved_stamps.change(it => it = all.joined(it.earned))
}

pub fn pick_up_card(id: StationId) { @card_in_hand = id }

pub fn put_card_away() { @card_in_hand = none }
