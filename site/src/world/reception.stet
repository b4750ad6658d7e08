// How well a signal gets through, from its frequency, its distance and the daylight on its path.
// The band is invented, and packs the habits of all the short waves into 300 kHz.
import ./earth { Percent, sunset }

pub const lowest_khz = 6000
pub const highest_khz = 6300
const middle_khz = 6150

// A station this far away needs darkness all along its path.
pub const far_km = 4000

// At night, the top of the band skips over listeners who are nearer than this.
const skip_km = 3000

const echo_km = 8000

// Anything weaker than this is too faint to pick a tune out of.
pub const readable = 12

pub type Khz = Int where lowest_khz <= it <= highest_khz
pub type Km = Int where 0 <= it <= 20_016

// `lights` has the light at each point along the path.
pub fn strength(khz: Khz, km: Km, lights: [Percent]) -> Percent {
  // A far station is never heard while the sun is up anywhere on its path.
  claim if km >= 4000 and result > 0 {
    every light in lights { light < 50 }
  }

  // It's never lost in full darkness, either.
  claim if km >= 4000 and lights.all(light => light == 0) { result >= readable }

  brightest = lights.max() else 0
  daylight = if brightest == 0 { 0 } else { lights.sum(light => Int(light)) / lights.size }
  left = after_losses(khz, km, daylight)
  if km < far_km { left } else { left * max(0, sunset - brightest) / sunset }
}

fn after_losses(khz: Khz, km: Km, daylight: Percent) -> Percent {
  spread = km / 300
  absorbed = daylight * km * (highest_khz + 90 - khz) / 600_000
  skipped = (100 - daylight) * max(0, skip_km - km) * max(0, khz - middle_khz) / 180_000
  max(0, 100 - spread - absorbed - skipped)
}

pub proof fn daylight_only_harms_the_lower_half(khz: Khz, km: Km, less: Percent, more: Percent) {
  require khz <= middle_khz and less <= more
  claim after_losses(khz, km, more) <= after_losses(khz, km, less)
}

pub proof fn higher_is_no_worse_by_day(lower: Khz, higher: Khz, km: Km) {
  require lower <= higher
  claim after_losses(lower, km, 100) <= after_losses(higher, km, 100)
}

// A very long path in full darkness can bring a signal in twice, by two routes.
pub fn can_echo(km: Km, lights: [Percent]) -> Bool {
  km >= echo_km and lights.all(light => light == 0)
}
