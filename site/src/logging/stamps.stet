// The season stamps on the listener's cards. They're kept apart from the logbook, so that a stamp
// can't alter a card, and an earlier release that saves the logbook can't drop a stamp.
import json { Json }
import ../broadcast/calls
import ../world/calendar { Season, season_of }
import ../world/stations { StationId, station_ids, stations }
import ../world/ticks { Tick }
import ./logbook { Card, Logbook }
import ./notes { Notes }

// A stamp is for the season of `heard_at`.
pub data Stamp { call_sign: Text, heard_at: Tick, came_with_card: Bool }
pub Stamp is Json

pub fn Stamp.first_on(card: Card) -> Stamp {
  Stamp { call_sign: card.call_sign, heard_at: card.heard_at, came_with_card: true }
}

pub type Stamps { pub readonly earned: List<Stamp> }
pub Stamps is Json

pub fn Stamps.new() -> Stamps { Stamps { earned: [] } }

pub fn Stamps.joined(self, more: [Stamp]) -> Stamps {
  // No stamp is lost, and none is made up.
  claim every stamp: Stamp {
    result.earned.has(stamp) == (@earned.has(stamp) or more.has(stamp))
  }

  Stamps { earned: @earned + more.filter(stamp => not @earned.has(stamp)) }
}

// Whether a station's card has a season's stamp.
pub fn Stamps.has(self, log: Logbook, id: StationId, season: Season) -> Bool {
  if not log.has(id) { return false }
  sign = stations[id].call_sign

  // A card that came with no stamp is from the time when it was always autumn.
  is_old = not @earned.any(stamp => stamp.call_sign == sign and stamp.came_with_card)
  (is_old and season == :autumn)
    or @earned.any(stamp => stamp.call_sign == sign and season_of(stamp.heard_at) == season)
}

pub fn Stamps.is_owed(self, log: Logbook, id: StationId, season: Season) -> Bool {
  log.has(id) and not @has(log, id, season)
}

pub fn Stamps.count(self, log: Logbook) -> Int {
  station_ids.sum(id => Season.all.count(season => @has(log, id, season)))
}

// The stations that have given a stamp for the latest call, not counting one on a new card.
pub fn Stamps.just_given(self, now: Tick) -> List<StationId> {
  fresh =
    @earned.filter(stamp => not stamp.came_with_card and calls.share_a_call(stamp.heard_at, now))
  station_ids.filter(id => fresh.any(stamp => stamp.call_sign == stations[id].call_sign))
}

// The stamp that's been earned by now, if `heard` has every note of this call.
pub fn Stamps.earned_by(self, log: Logbook, heard: Notes, id: StationId, now: Tick) -> Stamp? {
  spec is_whole_call = every position in 0..stations[id].signature.notes.size {
    heard.has_from_call(id, position, now)
  }

  claim (result is not none)
    == (log.has(id) and is_whole_call and not @has(log, id, season_of(now)))
  claim if result is some(stamp) {
    stamp == Stamp { call_sign: stations[id].call_sign, heard_at: now, came_with_card: false }
  }

  if not @is_owed(log, id, season_of(now)) or not heard.of_call(now).is_whole(id) { return none }
  Stamp { call_sign: stations[id].call_sign, heard_at: now, came_with_card: false }
}

// Hearing a call puts one stamp on one card, and takes none off any.
pub proof fn a_call_adds_its_own_stamp(
  before: Stamps,
  after: Stamps,
  log: Logbook,
  heard: Notes,
  id: StationId,
  now: Tick,
  stamp: Stamp,
) {
  require before.earned_by(log, heard, id, now) == stamp
  require every it: Stamp {
    after.earned.has(it) == (before.earned.has(it) or it == stamp)
  }

  claim every other: StationId {
    every season: Season {
      after.has(log, other, season)
        == (before.has(log, other, season) or (other == id and season == season_of(now)))
    }
  }

  notes.call_signs_differ()
}

// A new card has the stamp for the time that's printed on it and no other, and takes none off any.
pub proof fn a_new_card_has_its_own_stamp(
  before: Stamps,
  after: Stamps,
  log: Logbook,
  id: StationId,
  card: Card,
) {
  require log.card_from(id) == card
  require every it in before.earned { it.call_sign != card.call_sign }
  require every it: Stamp {
    after.earned.has(it) == (before.earned.has(it) or it == Stamp.first_on(card))
  }

  claim every season: Season {
    after.has(log, id, season) == (season == season_of(card.heard_at))
  }

  claim every other: StationId {
    every season: Season {
      other == id or after.has(log, other, season) == before.has(log, other, season)
    }
  }

  notes.call_signs_differ()
  prove after.earned.has(Stamp.first_on(card))
  prove every it in before.earned { after.earned.has(it) }
  prove every it in after.earned { it == Stamp.first_on(card) or before.earned.has(it) }
}
