// Finding a station to tune to.
import ../broadcast/air { Air }
import ../world/reception { readable }
import ../world/stations { StationId, station_ids, stations }
import ./hearing { lock_hz }

// The stations that are strong enough to be worth stopping at.
pub fn arriving(air: Air) -> List<StationId> {
  station_ids.filter(id => air.strengths[id] >= readable)
}

fn carriers(air: Air) -> List<Int> { arriving(air).map(id => stations[id].hz()) }

pub fn nearest(air: Air, hz: Int, within_hz: Int) -> Int? {
  carriers(air).filter(it => (it - hz).abs() <= within_hz).min_by(it => (it - hz).abs())
}

// These two pass over the station that the set is locked on, and wrap round at the ends of the
// band.
pub fn next_above(air: Air, hz: Int) -> Int? {
  all = carriers(air)
  all.first_where(it => it > hz + lock_hz) else return all.first()
}

pub fn next_below(air: Air, hz: Int) -> Int? {
  all = carriers(air)
  all.last_where(it => it < hz - lock_hz) else return all.last()
}
