import ../broadcast/air { Air }
import ../broadcast/calls
import ../receiver/tuning { Hz }

test "every card can be earned at one call, once, and only by the right name" {
  var logbook = Logbook(), notes = Notes()
  for id in station_ids {
    call = List.filled_by(72, i => i * calls.interval).max_by(tick => stations[id].strength(tick))
      else panic("a day has calls")
    report = Report { heard: id, named: id, heard_at: call }
    expect not logbook.send(report, notes)
    for age in 0..calls.length by calls.beat_ticks {
      notes.listen(Air.at(call + age), Hz(stations[id].hz()))
    }

    expect Set.of(logbook.choices(id)).size == 4 and logbook.choices(id).has(id)
    expect not logbook.send(Report { ..report, named: (id + 1) % station_count }, notes)
    expect logbook.send(report, notes)
    expect not logbook.send(report, notes)
    expect logbook.card_from(id)?.heard_at == call
  }

  expect json.try_decode<Logbook>(json.encode(logbook)) == logbook
}

test "the choices are a station's neighbors, apart from those already logged" {
  expect Logbook().choices(0).map(id => stations[id].call_sign) == ["MER", "MRM", "NJR", "SKY"]
  logbook = Logbook { cards: [Card { call_sign: "MER", heard_at: 0 }] }
  expect logbook.choices(0).map(id => stations[id].call_sign) == ["AND", "MRM", "NJR", "SKY"]
}
