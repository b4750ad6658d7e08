import ./ticks { at }

test "distances match those on a real globe" {
  expect km_from_home(home) == 0
  expect km_from_home(point(0.0, 0.0)) == 5649     // 50.8° at 111.19 km each.
  expect km_from_home(point(50.8, 180.0)) == 8718  // 78.4°, over the pole.
}

test "the sun rises at home at about seven, and sets at about five" {
  times = [at(0, 0), at(6, 50), at(7, 10), at(12, 0), at(16, 50), at(17, 10)]
  is_up = times.map(tick => light_at(home, sun_at(tick)) >= sunset)
  expect is_up == [false, false, true, true, true, false]
}

test "twilight ends when the sun is seven degrees below the horizon" {
  sun = point(0.0, 0.0)
  lights = [83.0, 89.9, 90.1, 96.0, 97.0].map(east => light_at(point(0.0, east), sun))
  expect lights == [100, 50, 49, 6, 0]
}

test "darkness moves from east to west" {
  sun = sun_at(at(18, 0))
  expect light_at(point(0.0, 60.0), sun) == 0
  expect light_at(point(0.0, -60.0), sun) == 100
}

test "a path follows the great circle, from end to end" {
  beyond_the_pole = point(50.8, 180.0)
  path = path_to(beyond_the_pole)
  expect (path[0] - home).length() < 1e-9
  expect path[12].z.is_near(1.0, 1e-9)
  expect (path[24] - beyond_the_pole).length() < 1e-9
}
