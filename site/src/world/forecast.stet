// A station's whole day, for the handbook. It goes from noon to noon, so the night is in one piece.
import ./earth
import ./station { Outlook, Station }
import ./ticks { Tick }

const step_minutes = 5

// `from` is in minutes after noon.
pub data Spell { outlook: Outlook, from: Int, minutes: Int }

pub fn minutes_after_noon(tick: Tick) -> Int { (tick - last_noon(tick)) / ticks.per_minute }

pub fn last_noon(tick: Tick) -> Tick { tick - (tick - ticks.at(12, 0)).floor_mod(ticks.per_day) }

pub fn spells(station: Station, noon: Tick) -> List<Spell> {
  path = earth.path_to(station.position)
  var day = List<Spell>()
  for from in 0..24 * 60 by step_minutes {
    outlook = station.outlook_along(path, noon + from * ticks.per_minute)
    if day.last()?.outlook != outlook { day.push(Spell { outlook, from, minutes: 0 }) }
    day[day.size - 1].minutes += step_minutes
  }

  day
}
