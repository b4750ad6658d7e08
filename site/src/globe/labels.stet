// Where the labels go on the globe's face, so that none lies over another.
import ../world/earth { Point }

// A place on the face, in thousandths of its radius. As on a screen, y goes down.
pub data Spot { x: Int, y: Int }

pub fn Spot.of(projected: Point) -> Spot {
  Spot {
    x: (projected.x * 1000.0).round().to_int_clamped(),
    y: (projected.y * 1000.0).round().to_int_clamped(),
  }
}

// A label has three letters, which fit in this with their outline.
const width = 145
const height = 85

// The ways that a label's middle can lie from its place, with the best first.
const offsets = [
  (0, 50), (-100, 0), (85, 35), (-70, 50), (125, -80), (-85, -70), (20, -155), (95, -155), (0, 135),
]

fn are_apart(a: Spot, b: Spot) -> Bool { (a.x - b.x).abs() >= width or (a.y - b.y).abs() >= height }

// The middle of each place's label, or none if there's no room for it. Earlier places choose first,
// and only the very first may hide one of the `dots`, if it has to.
pub fn place(places: [Spot], dots: [Spot]) -> List<Spot?> {
  claim result.size == places.size
  claim every later in 0..result.size {
    every earlier in 0..later {
      if result[earlier] is some(a) and result[later] is some(b) { are_apart(a, b) }
    }
  }

  var labels = List<Spot?>()
  for at in places {
    free = offsets
      .map(((x, y)) => Spot { x: at.x + x, y: at.y + y })
      .filter(
        label => label.x.abs() <= 1000
          and labels.all(other => other is not some(it) or are_apart(it, label))
      )
    clean = free.first_where(label => not dots.any(dot => hides(label, dot)))
    labels.push(if clean is none and labels.is_empty() { free.first() } else { clean })
  }

  labels
}

fn hides(label: Spot, dot: Spot) -> Bool {
  radius = 25
  (label.x - dot.x).abs() < width / 2 + radius and (label.y - dot.y).abs() < height / 2 + radius
}
