// Everything that reaches the antenna during one tick. The sound and the picture are both made from
// this and from nothing else, which is what keeps them in step.
import ../world/earth { Percent }
import ../world/reception
import ../world/station { Station }
import ../world/stations { station_count, stations }
import ../world/ticks { Tick }
import ./dice { Dice }
import ./program
import ./voices { Partial }

pub const lowest_hz = reception.lowest_khz * 1000
pub const highest_hz = reception.highest_khz * 1000

// A signal that's fainter than this is neither heard nor drawn.
pub const faintest = 20
pub const loudest = 10_000

const wanderer_count = 9

// A sounder sweeps up the band this often, at this speed.
const sweep_ticks = 23 * ticks.per_minute
const sweep_hz_per_tick = 300

pub type Level = Int where faintest <= it <= loudest

// A pure radio wave. One that lasts for several ticks keeps its `voice`, even if it drifts.
pub data Line { voice: Int, hz: Int, level: Level }

pub data Air {
  tick: Tick,
  strengths: [Percent; station_count] = [0; station_count],
  lines: List<Line> = [],
  crash: F64 = 0.0,  // The static from distant lightning, from 0 to 1.
}

pub fn Air.at(tick: Tick) -> Air {
  claim result.tick == tick
  claim every id, station in stations { result.strengths[id] == station.strength(tick) }

  var air = Air { tick, crash: crash_at(tick) }
  for id, station in stations {
    air.strengths[id] = station.strength(tick)
    if air.strengths[id] > 0 { air.add_station(station, air.strengths[id]) }
  }

  air.add_whistles()
  air
}

fn Air.add_station(edit self, station: Station, strength: Percent) {
  // A station goes into the air at the strength that it has just then, and never with none.
  proved require strength == station.strength(@tick) and strength > 0

  carrier = F64(strength) / 100.0 * fading(station, @tick)
  @add_carrier(station.hz(), carrier)
  @add_sidebands(station.hz(), program.sound(station, @tick), carrier)
  if echo_delay(station, @tick) is some(delay) {
    @add_sidebands(station.hz(), program.sound(station, @tick - delay), carrier * 0.4)
  }
}

pub fn Air.add_carrier(edit self, hz: Int, size: F64) { @add_line(hz, hz, size) }

// Each tone of a sound makes a line on either side of its carrier. Troughs of fading roll slowly
// across them, which gives distant music its watery sound.
pub fn Air.add_sidebands(edit self, carrier_hz: Int, sound: [Partial], carrier: F64) {
  roll = 30.0 * Dice(carrier_hz).drift(@tick, 400)
  for partial in sound {
    for offset in [-partial.hz, partial.hz] {
      hz = carrier_hz + offset.round().to_int_clamped()
      trough = 0.75 + 0.25 * (offset / 500.0 + roll).sin()
      @add_line(hz, hz, carrier * partial.level * trough / 2.0)
    }
  }
}

// Whistles come from the neighbors' unsteady sets, and from a sounder that measures the sky.
fn Air.add_whistles(edit self) {
  room = (highest_hz - lowest_hz) / wanderer_count
  for number in 0..wanderer_count {
    dice = Dice(number)
    wander = 5000.0 * dice.at(1).drift(@tick, 500) + 350.0 * dice.at(2).drift(@tick, 35)
    swell = dice.at(3).drift(@tick, 700) - 0.3
    @add_line(number, lowest_hz + room * number + room / 2 + wander.to_int_clamped(), 0.07 * swell)
  }

  swept = lowest_hz + @tick.floor_mod(sweep_ticks) * sweep_hz_per_tick
  if swept <= highest_hz { @add_line(wanderer_count, swept, 0.08) }
}

fn Air.add_line(edit self, voice: Int, hz: Int, size: F64) {
  level = Level.of((size * F64(loudest)).to_int_clamped(0, loudest)) else return
  @lines.push(Line { voice, hz, level })
}

// The share of a signal that's left by fading, which is deeper on a longer path.
fn fading(station: Station, tick: Tick) -> F64 {
  depth = min(0.75, 0.15 + F64(station.km()) / 14_000.0)
  dice = Dice(station.khz)
  1.0 - depth * (0.8 * dice.drift(tick, 90) + 0.2 * dice.at(-1).drift(tick, 17))
}

// How many ticks late a station's echo is, if it has one. Echoes come in spells of ten minutes.
pub fn echo_delay(station: Station, tick: Tick) -> Int? {
  delay = 4 + station.km() / 2500
  is_spell = Dice(station.hz()).at(tick.floor_div(10 * ticks.per_minute)).below(2) == 0
  if not is_spell or not reception.can_echo(station.km(), station.lights(tick)) { return none }

  // Just after a station opens, there's nothing yet to echo.
  if station.strength(tick - delay) > 0 { delay } else { none }
}

// Lightning strikes in about a third of all spells, and crackles for up to a quarter of a second.
fn crash_at(tick: Tick) -> F64 {
  spell = Dice(tick.floor_div(40))
  age = tick.floor_mod(40) - spell.at(1).below(34)
  if spell.below(3) != 0 or not (0 <= age <= spell.at(2).below(6)) { return 0.0 }
  spell.at(3).fraction() * (0.4 + 0.6 * Dice(tick).fraction()) * (1.0 - F64(age) / 6.0)
}
