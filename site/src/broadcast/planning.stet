// When a station's tune can next be heard from end to end.
import ../world/calendar
import ../world/earth { Point }
import ../world/reception { readable }
import ../world/station { Station }
import ../world/ticks { Tick }
import ./calls

// The station can be made out from the start of the call's first note to the end of its last.
pub spec fn is_clear(station: Station, call: Tick) -> Bool {
  every tick in call..call + 9 * station.signature.beats() { station.strength(tick) >= readable }
}

fn comes_through(station: Station, path: List<Point>, call: Tick) -> Bool {
  proved require identical(path, earth.path_to(station.position))
  claim result == is_clear(station, call)

  for tick in call..call + station.signature.beats() * calls.beat_ticks {
    if station.strength_along(path, tick) < readable { return false }
  }

  true
}

// Every year is the same, so a station with no clear call in the next one will never have any.
pub fn next_clear_call(station: Station, now: Tick) -> Tick? {
  // The call that's promised hasn't begun, and is clear.
  claim if result is some(call) {
    call > now and call.floor_mod(20 * ticks.per_minute) == 0 and is_clear(station, call)
  }

  // No clear call comes sooner.
  claim every call in now + 1..(result else now + 365 * ticks.per_day) {
    call.floor_mod(20 * ticks.per_minute) != 0 or not is_clear(station, call)
  }

  path = earth.path_to(station.position)
  first = calls.next_after(now)
  for call in first..first + calendar.year by calls.interval {
    if comes_through(station, path, call) { return call }
  }

  none
}

// Five minutes on the band is ten seconds, which is more than any doze takes.
pub fn waking_time(call: Tick) -> Tick { call - 5 * ticks.per_minute }
