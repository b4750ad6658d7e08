import ./reception
import ./ticks { Tick, at }

fn named(name: Str) -> Station {
  stations.first_where(station => station.name == name) else panic("no such station")
}

// Whether each note goes up, goes down or repeats, which is what a listener remembers of a tune.
fn contour(tune: Tune) -> List<Int> {
  List.filled_by(
    tune.notes.size - 1,
    i => (tune.notes[i + 1].pitch - tune.notes[i].pitch).clamp(-1, 1),
  )
}

test "no two stations share a call sign, a name, or even the shape of a tune" {
  expect Set.of(stations.map(station => station.call_sign)).size == station_count
  expect Set.of(stations.map(station => station.name)).size == station_count
  expect Set.of(stations.map(station => contour(station.signature))).size == station_count
}

test "stations are in order, with room between them" {
  id = each(1..station_count)
  expect stations[id].khz - stations[id - 1].khz >= 12
}

test "every station can be made out for at least an hour and a half on the first day" {
  station = stations[each(0..station_count)]
  minutes = List.filled_by(24 * 60, minute => at(0, minute))
  expect minutes.count(tick => station.outlook(tick) == :clear) >= 90
}

// This walks the path in a different way from `earth.path_to`, and in much smaller steps.
test "the sun is down all along the path of a far station that's heard" {
  station = stations[each(0..station_count)]
  midnight = each(0, 61, 105, 152, 198, 243, 290, 335) * ticks.per_day
  for tick in midnight..midnight + ticks.per_day by 5 * ticks.per_minute {
    if station.km() < reception.far_km or station.strength(tick) == 0 { continue }
    sun = earth.sun_at(tick)
    for step in 0..=200 {
      expect earth.home.mix(station.position, F64(step) / 200.0).dot(sun) < 0.0
    }
  }
}

test "Zanzibar opens in daylight, comes through after dark, and fades at its own dawn" {
  outlooks = [16, 17, 18, 26, 27, 28].map(hour => named("Radio Karafuu").outlook(at(hour, 0)))
  expect outlooks == [:off_air, :daylight, :clear, :clear, :clear, :off_air]
  expect named("Radio Karafuu").outlook(at(27, 30)) == :daylight
}

test "a station is coming through from the tick that its strength reaches 12" {
  karafuu = named("Radio Karafuu")
  dusk = List.filled_by(15 * ticks.per_minute, tick => at(17, 0) + tick)
  first_clear = dusk.first_where(tick => karafuu.outlook(tick) == :clear) else panic("night falls")
  expect karafuu.strength(first_clear - 1) < 12 <= karafuu.strength(first_clear) < 14
}

test "Lisbon is heard by day, and skips overhead at night" {
  expect named("Radio Andorinha").outlook(at(12, 0)) == :clear
  expect named("Radio Andorinha").outlook(at(21, 0)) == :skipping
}
