// Places, the paths between them, and where the sun is shining.
import vectors { Vec3, vec3 }
import ./calendar
import ./ticks { Tick }

const radius_km = 6371.0

// At the midnight that begins 21 December, the sun stands this many degrees south of the equator.
const solstice = 61 * ticks.per_day
const tilt = 23.44

// Twilight lasts while the sine of the sun's height is within this of zero, which is about 7°.
const twilight = 0.12

const path_steps = 24

pub type Percent = Int where 0 <= it <= 100

// The light where the sun is just on the horizon. Full night is 0, and full day is 100.
pub const sunset = 50

// A point on a sphere of radius 1. The z axis goes through the north pole.
pub type Point = Vec3<F64>

pub fn point(north: F64, east: F64) -> Point {
  (latitude, longitude) = (north.to_radians(), east.to_radians())
  vec3(latitude.cos() * longitude.cos(), latitude.cos() * longitude.sin(), latitude.sin())
}

// The listener lives on the prime meridian, so the band's clock tells the local time.
pub const home = point(50.8, 0.0)

// The point that has the sun straight overhead.
pub fn sun_at(tick: Tick) -> Point {
  year_fraction = F64(tick.floor_mod(calendar.year) - solstice) / F64(calendar.year)
  south = tilt * (360.0 * year_fraction).to_radians().cos()
  point(-south, (0.5 - ticks.day_fraction(tick)) * 360.0)
}

pub fn is_day_at_home(tick: Tick) -> Bool { home.dot(sun_at(tick)) >= 0.0 }

// The first whole minute after this tick when the sun is down at home.
pub fn dusk_after(tick: Tick) -> Tick {
  var minute = ticks.start_of_minute(tick) + ticks.per_minute
  while is_day_at_home(minute) { minute += ticks.per_minute }
  minute
}

pub fn light_at(place: Point, sun: Point) -> Percent {
  // Wherever the sun is on the horizon or above it, the light is at least that of sunset.
  claim if place.dot(sun) >= 0.0 { result >= 50 }

  // It's fully dark once the sun is seven and a half degrees below.
  claim if -1.0 <= place.dot(sun) <= -0.13 { result == 0 }

  (50.0 + 50.0 * place.dot(sun) / twilight).to_int_clamped(0, 100)
}

pub fn km_from_home(place: Point) -> Int {
  (home.dot(place).clamp(-1.0, 1.0).acos() * radius_km).round().to_int_clamped(0, 20_016)
}

// Evenly spaced points along the shortest way from home to a place, with both of its ends.
pub fn path_to(place: Point) -> List<Point> {
  angle = home.dot(place).clamp(-1.0, 1.0).acos()
  heading = (place - home * home.dot(place)).normalize_or_zero()
  List.filled_by(path_steps + 1, step => {
    turned = angle * F64(step) / F64(path_steps)
    home * turned.cos() + heading * turned.sin()
  })
}
