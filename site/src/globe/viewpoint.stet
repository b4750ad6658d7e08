// Where the globe is seen from.
import vectors { vec3 }
import ../world/earth { Point }

// The place in the middle of the globe's face, in degrees.
pub data Viewpoint { north: F64, east: F64 }

// Looks down on the middle of the path to a place, so that both of its ends can be seen.
pub fn Viewpoint.over_path_to(place: Point) -> Viewpoint {
  middle = (earth.home + place).normalize_or_zero()
  Viewpoint { north: middle.z.asin().to_degrees(), east: middle.y.atan2(middle.x).to_degrees() }
}

pub fn Viewpoint.turned(self, north: F64, east: F64) -> Viewpoint {
  Viewpoint { north: (@north + north).clamp(-90.0, 90.0), east: @east + east }
}

// One step of a smooth turn, which goes the shorter way round.
pub fn Viewpoint.toward(self, goal: Viewpoint) -> Viewpoint {
  north = goal.north - @north
  east = (goal.east - @east + 180.0).floor_mod(360.0) - 180.0
  if north.hypot(east) < 0.2 { goal } else { @turned(north / 10.0, east / 10.0) }
}

pub type Camera { right: Point, up: Point, out: Point }

pub fn Viewpoint.camera(self) -> Camera {
  out = earth.point(@north, @east)
  right = earth.point(0.0, @east + 90.0)
  Camera { right, up: out.cross(right), out }
}

// Where a place is on the globe's face. As on a screen, y goes down. It's hidden if z is negative.
pub fn Camera.project(self, place: Point) -> Point {
  vec3(place.dot(@right), -place.dot(@up), place.dot(@out))
}

// The visible part of a line on the globe, as an SVG path for a globe of radius 100.
pub fn Camera.outline(self, line: [Point]) -> Text {
  var path = "", is_pen_down = false
  for place in line {
    at = @project(place) * 100.0
    if at.z >= 0.0 {
      path.add("{if is_pen_down { "L" } else { "M" }}{at.x.to_fixed(1)} {at.y.to_fixed(1)}")
    }

    is_pen_down = at.z >= 0.0
  }

  path
}
