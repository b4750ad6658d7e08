import ../world/earth { point }
import ../world/stations { station_count, stations }

test "east is to the right, north is up, and the far side isn't drawn" {
  camera = Viewpoint { north: 0.0, east: 0.0 }.camera()
  line = [point(30.0, 30.0), point(-30.0, 30.0), point(0.0, 180.0), point(30.0, -30.0)]
  expect camera.outline(line) == "M43.3 -50.0L43.3 50.0M-43.3 -50.0"
}

test "both ends of every path can be seen at once" {
  place = stations[each(0..station_count)].position
  camera = Viewpoint.over_path_to(place).camera()
  expect camera.project(place).z > 0.0 and camera.project(earth.home).z > 0.0
}

test "a turn crosses the date line, and arrives" {
  goal = Viewpoint { north: 10.0, east: -170.0 }
  var from = Viewpoint { north: 0.0, east: 170.0 }
  expect from.toward(goal).east == 172.0
  for _ in 0..60 { from = from.toward(goal) }
  expect from == goal
}
