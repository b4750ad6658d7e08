// The cards that the listener has earned.
import json { Json }
import ../world/stations { StationId, station_count, station_ids, stations }
import ../world/ticks { Tick }
import ./notes { Notes }

const choice_count = 4

// A card names its station by call sign, so that saved cards outlast a change to the list.
pub data Card { call_sign: Text, heard_at: Tick }
pub Card is Json

pub type Logbook { pub readonly cards: List<Card> }
  // No station sends two cards.
  // allow(slow-guard): there are only twenty stations.
  claim every later in 0..@cards.size {
    every earlier in 0..later { @cards[earlier].call_sign != @cards[later].call_sign }
  }

pub Logbook is Json

pub fn Logbook.new() -> Logbook { Logbook { cards: [] } }

pub fn Logbook.card_from(self, id: StationId) -> Card? {
  claim (result is not none) == @has(id)
  claim if result is some(card) {
    @cards.has(card) and card.call_sign == stations[id].call_sign
  }

  @cards.first_where(card => card.call_sign == stations[id].call_sign)
}

pub fn Logbook.has(self, id: StationId) -> Bool {
  claim result == any card in @cards { card.call_sign == stations[id].call_sign }

  @cards.any(card => card.call_sign == stations[id].call_sign)
}

// These cards, and the other logbook's from any station that hasn't one here.
pub fn Logbook.joined(self, other: Logbook) -> Logbook {
  // No card is altered or made up, and no station that's in either loses its card.
  claim every i, card in @cards { result.cards.get(i) == card }
  claim every card in result.cards { @cards.has(card) or other.cards.has(card) }
  claim every card in other.cards {
    any kept in result.cards { kept.call_sign == card.call_sign }
  }

  var cards = @cards
  for card in other.cards {
    if not cards.any(kept => kept.call_sign == card.call_sign) { cards.push(card) }
  }

  Logbook { cards }
}

// The listener says that the station they `heard` is the one they `named`.
pub data Report { heard: StationId, named: StationId, heard_at: Tick }

// Returns whether the report earned a card.
pub fn Logbook.send(edit self, report: Report, notes: Notes) -> Bool {
  claim result
    == (report.named == report.heard
      and notes.is_whole(report.heard)
      and not (old self).has(report.heard))
  claim if result { @has(report.heard) and @cards.size == old @cards.size + 1 }
  claim if result {
    @cards.last() == Card { call_sign: stations[report.heard].call_sign, heard_at: report.heard_at }
  }

  claim if not result { identical(self, old self) }

  // No report, right or wrong, loses or alters a card.
  claim every i, card in old @cards { @cards.get(i) == card }

  if report.named != report.heard or not notes.is_whole(report.heard) or @has(report.heard) {
    return false
  }

  @cards.push(Card { call_sign: stations[report.heard].call_sign, heard_at: report.heard_at })
  true
}

// The whole tune that the notepad asks about while the set is between stations.
pub fn Logbook.next_to_name(self, notes: Notes, last_heard: StationId?) -> StationId? {
  // No whole tune is out of reach, wherever the needle has been and whether or not it's on the air.
  claim (result is none) == every id: StationId { @has(id) or not notes.is_whole(id) }
  claim if result is some(id) { notes.is_whole(id) and not @has(id) }

  // The tune on the notepad isn't swapped for another when its station fades.
  claim if last_heard is some(id) and notes.is_whole(id) and not @has(id) { result == id }

  if last_heard is some(id) and notes.is_whole(id) and not @has(id) { return id }
  for id in 0..station_count {
    if notes.is_whole(id) and not @has(id) { return id }
  }

  none
}

// The stations to choose among, by name. The others are its neighbors, so that the globe doesn't
// give the answer away, and are ones that haven't been logged for as long as there are any.
pub fn Logbook.choices(self, heard: StationId) -> List<StationId> {
  // Whichever cards have been earned, the right name is always on offer.
  claim result.has(heard)

  ranked = station_ids.sorted_by(id => {
    apart = (stations[id].position - stations[heard].position).length()
    (id != heard, @has(id), (apart * 1000.0).to_int_clamped())
  })

  // The station that was heard is in the list, and ranks first.
  prove station_ids[heard] == heard
  prove ranked[0] == heard
  ranked[..choice_count].sorted_by(id => stations[id].name)
}
