// The world's land, as an even scatter of dots that's worked out when the page is built.
import ../world/earth { Point }

// Each line has a name, and then a rough outline in degrees east and north.
const coasts: [u8] = embed "coasts.txt"

// The dots are this many degrees apart.
const spacing = 1.9

data Corner { east: F64, north: F64 }

const outlines: List<List<Corner>> =
  coasts.utf8_lossy().lines().map(line => line.words().list()[1..].map(read_corner))

// Tenths of a degree north and east take much less to download than points do.
const spots: List<(Int, Int)> = scatter()

pub fn dots() -> List<Point> {
  spots.map(((north, east)) => earth.point(F64(north) / 10.0, F64(east) / 10.0))
}

fn read_corner(pair: Str) -> Corner {
  degrees = pair.split(',').list().map(it => it.to_float() else panic("a corner is two numbers"))
  Corner { east: degrees[0], north: degrees[1] }
}

fn scatter() -> List<(Int, Int)> {
  var found = List<(Int, Int)>()
  for row in -47..=47 {
    north = F64(row) * spacing
    count = (360.0 * north.to_radians().cos() / spacing).to_int_clamped()
    for column in 0..count {
      east = 360.0 * F64(column) / F64(count) - 180.0
      if is_land(north, east) { found.push((tenths(north), tenths(east))) }
    }
  }

  found
}

fn tenths(degrees: F64) -> Int { (degrees * 10.0).round().to_int_clamped() }

// Siberia's outline runs on past 180° east.
fn is_land(north: F64, east: F64) -> Bool {
  outlines.any(outline => encloses(outline, north, east) or encloses(outline, north, east + 360.0))
}

// A line that goes east from a point inside an outline crosses it an odd number of times.
fn encloses(outline: [Corner], north: F64, east: F64) -> Bool {
  var is_inside = false
  for i, from in outline {
    to = outline[(i + 1) % outline.size]
    if (from.north > north) == (to.north > north) { continue }
    along = (north - from.north) / (to.north - from.north)
    if east < from.east + along * (to.east - from.east) { is_inside = not is_inside }
  }

  is_inside
}
