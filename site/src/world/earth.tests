import ./ticks { at }

test "distances match those on a real globe" {
  expect km_from_home(home) == 0
  expect km_from_home(point(0.0, 0.0)) == 5649     // 50.8° at 111.19 km each.
  expect km_from_home(point(50.8, 180.0)) == 8718  // 78.4°, over the pole.
}

test "in October, the sun rises at home at about seven, and sets at about five" {
  times = [at(0, 0), at(6, 50), at(7, 10), at(12, 0), at(16, 50), at(17, 10)]
  is_up = times.map(tick => light_at(home, sun_at(tick)) >= sunset)
  expect is_up == [false, false, true, true, true, false]
}

test "the sun goes from tropic to tropic through the year, and is due south at every noon" {
  years = each(-1, 0, 1_000_000)

  // The days since 21 October, and the sun's latitude.
  for (day, north) in [(61.0, -23.44), (152.25, 0.0), (243.5, 23.44), (0.0, -11.661)] {
    tick = years * calendar.year + (day * F64(ticks.per_day)).to_int_clamped()
    expect sun_at(tick).z.asin().to_degrees().is_near(north, 0.001)
  }

  for day in 0..365 {
    expect sun_at(years * calendar.year + at(24 * day + 12, 0)).y == 0.0
  }
}

test "dusk is early in December and late in June" {
  noons = [61, 241].map(day => at(24 * day + 12, 0))
  expect noons.map(noon => dusk_after(noon) - noon) == [at(3, 52), at(8, 9)]
}

test "on every day, dusk is the first whole minute after sunset, from any time in daylight" {
  for noon in at(12, 0)..calendar.year by ticks.per_day {
    var set = noon
    while light_at(home, sun_at(set)) >= sunset { set += 1 }
    expect is_day_at_home(set - 1) and not is_day_at_home(set)
    for from in [noon - at(3, 0) + 7, noon, set - 1] {
      expect dusk_after(from) == set.ceil_div(ticks.per_minute) * ticks.per_minute
    }
  }
}

test "twilight ends when the sun is seven degrees below the horizon" {
  sun = point(0.0, 0.0)
  lights = [83.0, 89.9, 90.1, 96.0, 97.0].map(east => light_at(point(0.0, east), sun))
  expect lights == [100, 50, 49, 6, 0]
}

test "darkness moves from east to west" {
  sun = sun_at(at(18, 0))
  expect light_at(point(0.0, 60.0), sun) == 0
  expect light_at(point(0.0, -60.0), sun) == 100
}

test "a path follows the great circle, from end to end" {
  beyond_the_pole = point(50.8, 180.0)
  path = path_to(beyond_the_pole)
  expect (path[0] - home).length() < 1e-9
  expect path[12].z.is_near(1.0, 1e-9)
  expect (path[24] - beyond_the_pole).length() < 1e-9
}
