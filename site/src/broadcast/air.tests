import ../world/ticks { at }

fn lines_of(air: Air, station: Station) -> List<Line> {
  air.lines.filter(line => (line.voice - station.hz()).abs() <= 3200)
}

test "a station is in the air exactly when it has some strength" (minute: u16) {
  air = Air.at(at(0, minute))
  for id, station in stations {
    expect air.strengths[id] == station.strength(air.tick)
    expect lines_of(air, station).is_empty() == (air.strengths[id] == 0)
  }
}

test "a pip of 1,000 Hz makes a line 1,000 Hz to each side of its carrier" {
  lines = lines_of(Air.at(at(20, 0) - 25), stations[9])
  expect lines.map(line => line.hz) == [6_150_000, 6_149_000, 6_151_000]
}

test "a far beacon's dots are sometimes heard again, and a near one's never are" {
  night = List.filled_by(400, i => at(23, 0) + i * 31)
  (near, far) = (stations[1], stations[7])
  expect night.all(tick => echo_delay(near, tick) is none)
  expect 100 < night.count(tick => echo_delay(far, tick) == 7) < 300
  gaps = night.filter(
    tick => program.sound(far, tick).is_empty() and not program.sound(far, tick - 7).is_empty()
  )
  expect gaps.size > 20
  for tick in gaps {
    expect lines_of(Air.at(tick), far).size == if echo_delay(far, tick) is none { 1 } else { 3 }
  }
}

test "no echo comes before a station has opened" {
  opening = at(22, 0) + each(0..8) * ticks.per_day
  expect echo_delay(stations[14], opening) is none
}

test "a far station fades more deeply than a near one" {
  hour = List.filled_by(ticks.per_hour, tick => tick)
  expect hour.all(tick => fading(stations[0], tick) > 0.8)
  expect hour.any(tick => fading(stations[4], tick) < 0.45)
}

fn level_of(air: Air, voice: Int) -> F64 {
  F64(air.lines.filter(line => line.voice == voice).sum(line => Int(line.level)))
}

fn spread(values: [F64]) -> F64 { (values.max() else 0.0) - (values.min() else 0.0) }

fn best_hour(station: Station) -> Tick {
  hours = List.filled_by(24, hour => at(hour, 0))
  hours.max_by(tick => min(station.strength(tick), station.strength(tick + ticks.per_hour - 1)))
    else panic("a day has hours")
}

test "every station fades in and out in the air, smoothly, and by more if it's far" {
  id = each(0..station_count)
  (station, from) = (stations[id], best_hour(stations[id]))

  // Dividing by the path's strength leaves only the fading.
  shares = List.filled_by(ticks.per_hour / 5, i => {
    air = Air.at(from + 5 * i)
    level_of(air, station.hz()) / F64(100 * air.strengths[id])
  })

  expect shares.all(share => 0.24 < share <= 1.0)
  for half in shares.chunks(shares.size / 2) {
    expect spread(half) > if station.km() >= 4000 { 0.3 } else { 0.1 }
  }

  for i in 1..shares.size { expect shares[i].is_near(shares[i - 1], 0.12) }
}

test "a station's lines are what it's sending just then, and they fade with it" (seed: Int) {
  tick = Dice(seed).below(1000 * ticks.per_day)
  air = Air.at(tick)
  for id, station in stations {
    if air.strengths[id] == 0 { continue }
    carrier = level_of(air, station.hz())
    echo = echo_delay(station, tick).map(delay => program.sound(station, tick - delay)) else []
    sent = program.sound(station, tick) + echo.map(it => Partial { ..it, level: 0.4 * it.level })

    // Each side has half of a tone, of which a trough may take half again.
    var least = Map<Int, F64>(), most = Map<Int, F64>()
    for partial in sent {
      (offset, size) = (partial.hz.round().to_int_clamped(), partial.level * carrier / 2.0)
      for hz in [station.hz() - offset, station.hz() + offset] {
        least.get_or_insert(hz, 0.0) += size / 2.0 - F64(faintest)
        most.get_or_insert(hz, 0.0) += size + 1.0
      }
    }

    expect lines_of(air, station).all(line => line.hz == station.hz() or most.has(line.hz))
    for hz, size in least { expect level_of(air, hz) >= size }
    for hz, size in most { expect level_of(air, hz) <= size }
  }
}

test "troughs roll across a steady tone, so its two sides take turns to be the stronger" {
  pips = List.filled_by(24, call => Air.at(at(12, 20 * call) - 25))
  expect 4 <= pips.count(air => level_of(air, 6_149_000) > level_of(air, 6_151_000)) <= 20
}

test "whistles wander, and come and go" {
  voice = each(0..9)
  evening = List.filled_by(240, minute => Air.at(at(20, minute)))
  heard = evening.filter_map(air => air.lines.first_where(line => line.voice == voice))
  expect 60 < heard.size < 240
  expect spread(heard.map(line => F64(line.hz))) > 1000.0
  expect heard.all(line => 6_000_000 < line.hz < 6_300_000)
}

test "a sounder sweeps up the whole band in forty seconds" {
  swept =
    [0, 500, 1000, 1001].map(tick => Air.at(tick).lines.first_where(line => line.voice == 9)?.hz)
  expect swept == [6_000_000, 6_150_000, 6_300_000, none]
}

test "lightning crashes now and then" {
  crashes = List.filled_by(ticks.per_hour, crash_at)
  expect crashes.all(crash => 0.0 <= crash <= 1.0)
  expect 30 < crashes.count(crash => crash > 0.0) < 400
}
