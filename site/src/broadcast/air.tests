import ../world/ticks { at }

fn lines_of(air: Air, station: Station) -> List<Line> {
  air.lines.filter(line => (line.voice - station.hz()).abs() <= 3200)
}

test "a station is in the air exactly when it has some strength" (minute: u16) {
  air = Air.at(at(0, minute))
  for id, station in stations {
    expect air.strengths[id] == station.strength(air.tick)
    expect lines_of(air, station).is_empty() == (air.strengths[id] == 0)
  }
}

test "a pip of 1,000 Hz makes a line 1,000 Hz to each side of its carrier" {
  lines = lines_of(Air.at(at(20, 0) - 25), stations[9])
  expect lines.map(line => line.hz) == [6_150_000, 6_149_000, 6_151_000]
}

test "a far beacon's dots are sometimes heard again, and a near one's never are" {
  night = List.filled_by(400, i => at(23, 0) + i * 31)
  (near, far) = (stations[1], stations[7])
  expect night.all(tick => echo_delay(near, tick) is none)
  expect 100 < night.count(tick => echo_delay(far, tick) == 7) < 300
  gaps = night.filter(
    tick => program.sound(far, tick).is_empty() and not program.sound(far, tick - 7).is_empty()
  )
  expect gaps.size > 20
  for tick in gaps {
    expect lines_of(Air.at(tick), far).size == if echo_delay(far, tick) is none { 1 } else { 3 }
  }
}

test "no echo comes before a station has opened" {
  opening = at(22, 0) + each(0..8) * ticks.per_day
  expect echo_delay(stations[14], opening) is none
}

test "a far station fades more deeply than a near one" {
  hour = List.filled_by(ticks.per_hour, tick => tick)
  expect hour.all(tick => fading(stations[0], tick) > 0.8)
  expect hour.any(tick => fading(stations[4], tick) < 0.45)
}

test "lightning crashes now and then" {
  crashes = List.filled_by(ticks.per_hour, crash_at)
  expect crashes.all(crash => 0.0 <= crash <= 1.0)
  expect 30 < crashes.count(crash => crash > 0.0) < 400
}
