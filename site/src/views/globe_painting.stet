// Paints the globe's sea and land, lit by the same sun that decides reception.
import browser
import math { tau }
import vectors { vec3 }
import ../globe/viewpoint { Camera }
import ../world/earth { Point }

pub const size = 640

// The sea is smooth, so it's painted small and then stretched.
const sea_size = 96

const night_sea = vec3(9.0, 16.0, 38.0)
const dusk_sea = vec3(112.0, 66.0, 88.0)
const day_sea = vec3(84.0, 150.0, 186.0)

const land_colors = ["#4a6190", "#7f7396", "#dd9c80", "#f4cf9c", "#fbefc8"]

pub fn paint(pen: CanvasRenderingContext2D, camera: Camera, sun: Point, land: [Point]) {
  paint_sea(pen, camera.project(sun))
  radius = F64(size) / 2.0
  for band, color in land_colors {
    pen.fill_style = color
    for dot in land {
      if (earth.light_at(dot, sun) + 12) / 25 != band { continue }
      at = camera.project(dot)
      if at.z <= 0.0 { continue }
      pen.begin_path()
      pen.arc(radius + at.x * radius, radius + at.y * radius, 1.3 + 2.5 * at.z, 0, tau)
      pen.fill()
    }
  }
}

fn paint_sea(pen: CanvasRenderingContext2D, sun: Point) {
  var pixels = List<u8>()
  for row in 0..sea_size {
    for column in 0..sea_size {
      color = sea_color(from_middle(column), from_middle(row), sun)
      for part in [color.x, color.y, color.z, 255.0] {
        pixels.push(u8(part.to_int_clamped(0, 255)))
      }
    }
  }

  sea = OffscreenCanvas(sea_size, sea_size)
  sea_pen = sea.get_context("2d") else return
  sea_pen.put_image_data(ImageData(Uint8ClampedArray(pixels), sea_size), 0, 0)
  pen.draw_image(sea, 0, 0, size, size)
}

fn from_middle(pixel: Int) -> F64 { F64(2 * pixel + 1 - sea_size) / F64(sea_size) }

fn sea_color(x: F64, y: F64, sun: Point) -> vectors.Vec3<F64> {
  z = max(0.0, 1.0 - x * x - y * y).sqrt()
  light = F64(earth.light_at(vec3(x, y, z), sun) - earth.sunset) / F64(earth.sunset)
  dusk_sea.mix(if light < 0.0 { night_sea } else { day_sea }, light.abs()) * (0.7 + 0.3 * z)
}
