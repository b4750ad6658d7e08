// The cards and the stamps that the listener has earned. Each is saved twice, so that none is lost.
import storage
import ../logging/logbook { Logbook, Report }
import ../logging/notes { Notes }
import ../logging/stamps { Stamp, Stamps }
import ../world/stations { station_ids }

live saved_log = storage.slot("night-dial.logbook", Logbook())

// A browser that's killed can lose its last minute of saves, but not in this area. The cards stay
// in the other too, since that's where earlier releases keep them and look for them.
live spare_log =
  storage.slot("night-dial.spare-logbook", Logbook(), area: :unsent, shows_notice: false)

pub live log = @saved_log.value.joined(@spare_log.value)
pub live card_count = station_ids.count(id => @log.has(id))

live saved_stamps = storage.slot("night-dial.stamps", Stamps())

// Two tabs can earn stamps in the same tick, and then one's save of a slot can undo the other's.
// Records are saved one by one, and outlast a crash too.
live spare_stamps = storage.records<Stamp>("night-dial.spare-stamps", shows_notice: false)

pub live stamps = @saved_stamps.value.joined(@spare_stamps.all.values())

// Returns whether the report named its station rightly, and that station's card is now here.
pub fn send_for_card(report: Report, taken_down: Notes) -> Bool {
  had_card = @log.has(report.heard)
  was_earned = @saved_log.change(it => it.send(report, taken_down))

  // The card may have come to another tab instead, while this one was frozen.
  card = @log.card_from(report.heard) else return false
  if report.named != report.heard { return false }
  if was_earned and not had_card { add_stamp(Stamp.first_on(card)) }
  update_spare_log()
  true
}

fn update_spare_log() {
  earned = @log
  @spare_log.change(it => it = earned.joined(it))
}

pub fn add_stamp(stamp: Stamp) {
  all = @stamps.joined([stamp])
  @spare_stamps.set("{stamp.call_sign} {stamp.heard_at}", stamp)
  @saved_stamps.change(it => it = all.joined(it.earned))
}
