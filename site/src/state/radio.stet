// The set's controls.
import ../receiver/hearing
import ../receiver/seeking
import ../receiver/tuning { Aside, Tuning }
import ./night

const glide_ms = 900.0

pub var dial = Tuning { hz: 6_165_000, span: 120_000 }

// Where the dial is turning to by itself.
var heading: Int? = none

pub live locked = hearing.locked_station(night.latest, @dial.hz)
pub live signal = hearing.signal(night.latest, @dial.hz)

pub fn turn_to(hz: Int) {
  @heading = none
  @dial.turn_to(hz)
}

pub fn slide(fraction: F64) {
  @heading = none
  @dial.slide(fraction)
}

pub fn zoom(scale: F64) { @dial.zoom(scale) }

pub fn flip_hold() {
  @heading = none
  @dial.is_held = not @dial.is_held
}

// For tuning somewhere else, so the picture doesn't stop to slide back.
pub fn let_go() {
  @dial.is_held = false
  @dial.aside = 0
}

// A held dial doesn't set off, or it would move if it were let go before the glide was over.
fn head_for(hz: Int?) {
  if not @dial.is_held { @heading = hz }
}

// Glides to a frequency, or to a station if there's one close to it.
pub fn settle_near(hz: Int, within_hz: Int) {
  head_for(seeking.nearest(night.latest, hz, within_hz) else hz)
}

pub fn seek_up() {
  head_for(seeking.next_above(night.latest, @heading else @dial.hz))
}

pub fn seek_down() {
  head_for(seeking.next_below(night.latest, @heading else @dial.hz))
}

// The dial slows as it arrives, so that the whistle can be heard falling.
task glide {
  restart on @heading

  goal = @heading else return
  distance = F64(goal - @dial.hz)
  began = await Window.next_frame()
  var left = 1.0
  while left > 0.0 {
    left = still_to_glide(await Window.next_frame() - began)
    @dial.turn_to(goal - (distance * left).to_int_clamped())
  }

  @heading = none
}

task slide_back_to_needle {
  run while not @dial.is_held and @dial.aside != 0

  distance = F64(@dial.aside)
  began = await Window.next_frame()
  loop {
    left = still_to_glide(await Window.next_frame() - began)
    @dial.aside = Aside((distance * left).to_int_clamped())
  }
}

// The part of the way that's left, from 1 down to 0.
fn still_to_glide(after_ms: F64) -> F64 { max(0.0, 1.0 - after_ms / glide_ms).powi(3) }
