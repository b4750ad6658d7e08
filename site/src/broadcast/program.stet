// What a station is sending. That depends on the station and the time, and on nothing else, so a
// broadcast carries on whether or not anyone is listening.
import ../world/station { Station }
import ../world/ticks { Tick }
import ./calls
import ./dice { Dice }
import ./morse
import ./music
import ./pictures
import ./voices { Partial }

const dot_ticks = 3

pub fn sound(station: Station, tick: Tick) -> List<Partial> {
  since_call = calls.since_last(tick)
  if since_call < calls.length { return calls.signature(station, since_call) }
  age = since_call - calls.length
  next_call = calls.next_after(tick)
  dice = Dice(station.khz).at(next_call)
  match station.format {
    :music(rhythm) => music.sound(station, rhythm, dice, age)
    :beacon(message) => key("DE {station.call_sign} {message}", age)
    :time_signal => time_signal(next_call, next_call - tick)
    :teleprinter => teleprinter(dice, age)
    :pictures => pictures.sound(age)
  }
}

// Every call that a station ever makes is the same as its first, tick for tick.
pub proof fn keeps_its_signature(station: Station, tick: Tick) {
  require tick.floor_mod(20 * ticks.per_minute) < 180
  claim identical(
    sound(station, tick),
    calls.signature(station, tick.floor_mod(20 * ticks.per_minute)),
  )
}

fn beep(hz: F64, level: F64 = 0.6) -> List<Partial> { [Partial { hz, level }] }

fn key(message: Str, age: Int) -> List<Partial> {
  if morse.is_keyed(message, age.floor_div(dot_ticks)) { beep(740.0) } else { [] }
}

// Spells out the time of the next call, ticks like a clock, and counts down to it with five pips.
fn time_signal(next_call: Tick, ticks_left: Int) -> List<Partial> {
  (seconds_left, into_second) =
    (ticks_left.ceil_div(ticks.per_second), (-ticks_left).floor_mod(ticks.per_second))
  match seconds_left {
    1..=5 if into_second < 4 => beep(1000.0)
    6..=21 if into_second == 0 => beep(if seconds_left % 2 == 0 { 1500.0 } else { 1200.0 })
    6..=21 if 3 <= into_second < 22 => beep(500.0, level: 0.16)
    22..=32 => key(ticks.clock_text(next_call), 32 * ticks.per_second - ticks_left)
    else => []
  }
}

// Hops among eight tones, and idles between two of them at the end of each line.
fn teleprinter(dice: Dice, age: Int) -> List<Partial> {
  symbol = age / 3
  tone = if symbol % 45 >= 37 { symbol % 2 * 7 } else { dice.at(symbol).below(8) }
  beep(600.0 + 120.0 * F64(tone), level: 0.45)
}
