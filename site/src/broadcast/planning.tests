import ../world/calendar { date_text }
import ../world/stations { StationId, stations }
import ../world/ticks { at, clock_text, per_day }

fn named(name: Str) -> Station {
  stations.first_where(station => station.name == name) else panic("no such station")
}

fn promise(name: Str, now: Tick) -> Text {
  call = next_clear_call(named(name), now) else return "never"
  "{date_text(call)} {clock_text(call)}"
}

test "the next clear calls on the first evening, which are the same in any year" {
  now = each(0, 365, -365, 365_000) * per_day + at(21, 14)
  expect promise("The Moth Lantern", now) == "21 October 21:20"
  expect promise("Radio Cordillera", now) == "21 October 23:00"
  expect promise("Bayou Midnight", now) == "22 October 00:00"
  expect promise("Radio Frangipani", now) == "22 October 04:40"
  expect promise("Southern Cross Wireless", now) == "22 October 17:20"
}

test "at midsummer, three stations are weeks or months away" {
  now = 240 * per_day + at(21, 14)
  expect promise("Radio Frangipani", now) == "26 July 04:00"
  expect promise("Southern Cross Wireless", now) == "6 August 19:40"
  expect promise("Radio Paper Crane", now) == "22 August 19:20"
}

test "a call has begun from its first tick" {
  expect promise("The Moth Lantern", at(21, 20) - 1) == "21 October 21:20"
  expect promise("The Moth Lantern", at(21, 20)) == "21 October 21:40"
}

test "a station that's never on the air is promised nothing" {
  expect next_clear_call(Station { ..stations[0], sessions: [] }, 0) is none
}

// This goes by the note that's being played, and tries every tick in turn.
fn first_tune_heard_throughout(station: Station, now: Tick) -> Tick {
  var began: Tick? = none, tick = now + 1
  loop {
    if tick % at(0, 20) == 0 { began = tick }
    if began is some(call) {
      if calls.note_at(station, tick) is none { return call }
      if station.outlook(tick) != :clear { began = none }
    }

    tick += 1
  }
}

test "the promise is the first tune that a patient listener would hear throughout" (
  id: StationId,
  day: u16,
  minute: u16,
) {
  now = Int(day) * per_day + at(0, minute)
  expect next_clear_call(stations[id], now) == first_tune_heard_throughout(stations[id], now)
}

test "a call that fades in or out during its tune is passed over" {
  station = named("Radio Karafuu")
  var ends_lost = Set<Bool>()
  for call in 0..calendar.year by calls.interval {
    (first, last) = (station.outlook(call), station.outlook(call + 125))
    if (first == :clear) == (last == :clear) { continue }
    ends_lost.add(first == :clear)
    expect next_clear_call(station, call - 1) != call
  }

  expect ends_lost.size == 2
}
