const night: List<Percent> = [0, 0, 0]
const day: List<Percent> = [100, 100, 100]

test "a far station fades as dawn nears one end of its path, and is gone at sunrise" {
  expect strength(6100, 9000, night) == 70
  expect strength(6100, 9000, [0, 0, 10]) == 45
  expect strength(6100, 9000, [0, 0, 50]) == 0
  expect strength(6300, 4000, [0, 50, 0]) == 0
}

test "daylight soaks up the bottom of the band more than the top" {
  expect strength(6000, 1500, day) == 0
  expect strength(6300, 1500, day) == 73
  expect strength(6000, 300, day) == 80
}

test "at night the top of the band skips over a near listener" {
  expect strength(6300, 1500, night) == 0
  expect strength(6000, 1500, night) == 95
  expect strength(6300, 3000, night) == 90
}

test "only a very long, fully dark path echoes" {
  expect can_echo(8000, night)
  expect not can_echo(7999, night)
  expect not can_echo(8000, [0, 0, 1])
}

test "any path has a strength" (khz: Khz, km: Km, lights: List<Percent>) {
  expect strength(khz, km, lights) <= 100 - km / 300
}

test "a station that's just short of far can be heard with the sun up" {
  expect strength(6300, 3999, day) == 28  // It loses 13 to distance, and 59 to daylight.
}
