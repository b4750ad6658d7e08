// How bright each part of the picture is, and in what color.
import ../broadcast/air { Air, faintest, loudest }
import ../broadcast/dice { Dice }
import ./hearing
import ./spectrum
import ./tuning { Tuning, Width }

// The hiss never gets as bright as the faintest line.
pub const brightest_hiss = 52
const dimmest_line = 72

type LineShade = u8 where it >= dimmest_line

// A line glows for this far on each side.
const glow_hz = 36

// Each row's hiss is a different stretch of this.
const grain: List<u8> = List.filled_by(16_384, i => {
  shade(8.0 + F64(brightest_hiss - 8) * Dice(i).fraction().powi(2))
})

// Brightness goes by the logarithm of the level, as loudness does.
const line_shades: List<LineShade> = List.filled_by(loudest + 1, level => {
  rise = (F64(max(level, faintest)) / F64(faintest)).ln() / (F64(loudest) / F64(faintest)).ln()
  LineShade(shade(F64(dimmest_line) + F64(255 - dimmest_line) * rise))
})

fn shade(brightness: F64) -> u8 { u8(brightness.to_int_clamped(0, 255)) }

// The brightness of each pixel in one row.
pub fn row(air: Air, tuning: Tuning, width: Width) -> List<u8> {
  claim result.size == width

  // Every tone that's heard has a pixel that's well above the hiss, unless it's left to a strip.
  claim if tuning.strip() is none {
    every tone in hearing.tones(air, tuning.hz) {
      tuning.column(tone.line.hz, width) is some(column) and result[column] >= brightest_hiss + 20
    }
  }

  start = Dice(air.tick).below(grain.size - width)
  var shades = grain[start..start + width].list()
  radius = 1 + glow_hz * width / tuning.span
  levels = spectrum.levels(air, tuning, width)
  for column, level in levels {
    invariant every x in 0..column { levels[x] <= 0 or shades[x] >= dimmest_line }

    if level > 0 { add_glow(edit shades, column, radius, line_shades[level]) }
  }

  if air.crash > 0.0 { add_crash(edit shades, air.crash) }
  shades
}

// No way of looking around hides a tone that's heard, since the strip then has its bright pixel.
pub proof fn whatever_is_heard_is_bright(air: Air, tuning: Tuning, width: Width) {
  spec shown = tuning.strip() else tuning
  claim every tone in hearing.tones(air, tuning.hz) {
    shown.column(tone.line.hz, width) is some(column)
      and row(air, shown, width)[column] >= brightest_hiss + 20
  }
}

fn add_glow(edit shades: [u8], column: Int, radius: Int, peak: u8) {
  proved require 0 <= column < shades.size and 1 <= radius <= 100
  claim shades[column] >= peak
  claim every x in 0..shades.size { shades[x] >= (old shades)[x] }

  for x in max(0, column - radius)..min(shades.size, column + radius + 1) {
    invariant x <= column or shades[column] >= peak

    away = F64(x - column) / (F64(radius) + 0.45)

    // In the line's own column, nothing is lost to rounding.
    prove x != column or away == 0.0
    prove x != column or 1.0 - away * away == 1.0
    prove x != column or F64(peak) * (1.0 - away * away) == F64(peak)
    shades[x] = max(shades[x], shade(F64(peak) * (1.0 - away * away)))
  }
}

// Lightning is heard on every frequency at once, so it's a streak across the whole picture.
fn add_crash(edit shades: [u8], crash: F64) {
  proved require crash > 0.0
  claim every x in 0..shades.size { shades[x] >= (old shades)[x] }

  for edit pixel in shades {
    pixel = shade(F64(pixel) * (1.0 + 0.3 * crash) + 8.0 + 55.0 * crash)
  }
}

// The colors go from midnight blue, through the green and amber of an old dial, to white.
const color_stops = [
  (0, [5, 8, 18]),
  (50, [14, 30, 58]),
  (90, [24, 96, 122]),
  (130, [70, 168, 150]),
  (170, [238, 182, 82]),
  (215, [255, 222, 150]),
  (256, [255, 252, 240]),
]

// Red, green and blue, for each brightness in turn.
const palette: List<u8> = List.filled_by(256 * 3, i => channel(i / 3, i % 3))

fn channel(brightness: Int, part: Int) -> u8 {
  above = color_stops.partition_point(stop => stop.0 <= brightness)
  ((from, dark), (to, light)) = (color_stops[above - 1], color_stops[above])
  u8(dark[part] + (light[part] - dark[part]) * (brightness - from) / (to - from))
}

// Four bytes for each pixel, as a canvas wants them.
pub fn colored(shades: [u8]) -> List<u8> {
  var pixels = List.filled(shades.size * 4, u8(255))
  for i, brightness in shades {
    color = Int(brightness) * 3
    pixels[i * 4] = palette[color]
    pixels[i * 4 + 1] = palette[color + 1]
    pixels[i * 4 + 2] = palette[color + 2]
  }

  pixels
}
