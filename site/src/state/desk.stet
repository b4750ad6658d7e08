// What the listener is doing at the desk: taking a tune down, naming it, or looking at its card.
// What's saved of that is in pad.stet and album.stet.
import ../broadcast/air { Air }
import ../logging/logbook { Report }
import ../receiver/hearing
import ../receiver/tuning { Hz }
import ../world/calendar
import ../world/stations { StationId }
import ./album
import ./pad
import ./radio

pub var card_in_hand: StationId? = none
var last_heard: StationId? = none

// The last report, if it was wrong, and where the needle was when it was sent.
pub data Mistake { report: Report, needle: Hz }
pub var mistake: Mistake? = none

// The station that the notepad is open at. Between stations, that's one whose tune is whole.
pub live subject: StationId? = match radio.locked {
  some(id) => id
  none => album.log.next_to_name(pad.card_notes, @last_heard)
}

pub fn listen(air: Air, needle: Hz) {
  id = hearing.locked_station(air, needle) else return
  @last_heard = id
  listen_for_stamp(id, air, needle)
  listen_for_card(id, air, needle)
}

fn listen_for_stamp(id: StationId, air: Air, needle: Hz) {
  if not album.stamps.is_owed(album.log, id, calendar.season_of(air.tick)) { return }
  heard = pad.take_down_for_stamp(air, needle)
  stamp = album.stamps.earned_by(album.log, heard, id, air.tick) else return
  album.add_stamp(stamp)
}

fn listen_for_card(id: StationId, air: Air, needle: Hz) {
  if pad.card_notes.is_whole(id) or not pad.take_down_for_card(air, needle) { return }
  if pad.card_notes.is_whole(id) and @mistake?.report.heard == id { @mistake = none }
}

pub fn identify(heard: StationId, named: StationId) {
  // Another tab may have torn the tune up since it was drawn.
  heard_at = pad.card_notes.last_heard_at(heard) else return
  report = Report { heard, named, heard_at }
  if album.send_for_card(report, pad.card_notes) {
    @mistake = none
    pick_up_card(heard)
  } else {
    refuse(report)
  }
}

// A wrong name costs the notes, so that guessing is slower than listening.
fn refuse(report: Report) {
  @mistake = Mistake { report, needle: radio.dial.hz }
  pad.tear_up(report.heard)
}

pub fn pick_up_card(id: StationId) { @card_in_hand = id }

pub fn put_card_away() { @card_in_hand = none }
