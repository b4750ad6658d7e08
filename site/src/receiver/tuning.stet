// Where the set is tuned, and how much of the band the picture shows. The needle stays in the
// middle of the picture and the band slides under it, so to pan is to tune. Only when nearly all of
// the band is shown does the band stop at the picture's edge, and the needle move instead. While
// the dial is held, to pan is only to look, and the needle travels with the band.
import ../broadcast/air { highest_hz, lowest_hz }

// The set hears whatever is nearer to the needle than this.
pub const reach_hz = 4000

pub const narrowest_span = 2 * reach_hz

// The whole band is shown with this much to spare at each end, which leaves room for its labels.
const margin_hz = 10_000
const widest_span = highest_hz - lowest_hz + 2 * margin_hz

pub type Hz = Int where lowest_hz <= it <= highest_hz
pub type Span = Int where narrowest_span <= it <= widest_span
pub type Width = Int where 1 <= it <= 4096

// How far above the needle the listener is looking.
pub type Aside = Int where lowest_hz - highest_hz <= it <= highest_hz - lowest_hz

pub data Tuning { hz: Hz, span: Span, is_held: Bool = false, aside: Aside = 0 }

pub fn Tuning.turn_to(edit self, hz: Int) {
  claim if old @is_held { self == old self }
  claim if not old @is_held and lowest_hz <= hz <= highest_hz { @hz == hz }

  if not @is_held { @hz = hz.clamp(lowest_hz, highest_hz) }
}

// Slides the band to the right by a fraction of the picture's width.
pub fn Tuning.slide(edit self, fraction: F64) {
  // Looking around leaves the dial as it was, and a free dial takes the picture with it.
  claim if old @is_held {
    self == Tuning { ..old self, aside: @aside }
  } else {
    self == Tuning { ..old self, hz: @hz }
  }

  from = if @is_held { @middle() } else { @hz }
  to = (F64(from) - fraction * F64(@span)).round().to_int_clamped(lowest_hz, highest_hz)
  if @is_held { @aside = to - @hz } else { @turn_to(to) }
}

pub fn Tuning.shows_all(self) -> Bool { @span == widest_span }

// The frequency in the middle of the picture. The less of the band that's hidden, the less of the
// picture may lie beyond it.
fn Tuning.middle(self) -> Int {
  // Zoomed right out, the picture is of the whole band, wherever the needle is.
  claim if @shows_all() { result == 6_150_000 }
  claim if @span <= 200_000 and @aside == 0 { result == @hz }

  // However far the listener looks, the middle of the picture is in the band.
  claim 6_000_000 <= result <= 6_300_000

  (center, leeway) = ((lowest_hz + highest_hz) / 2, (widest_span - @span) * 3 / 2)
  (@hz + @aside).clamp(lowest_hz, highest_hz).clamp(center - leeway, center + leeway)
}

pub fn Tuning.zoom(edit self, scale: F64) {
  claim @hz == old @hz and @is_held == old @is_held

  // A held picture zooms about its middle, unless it gets so wide that the band's end pushes it.
  claim if @is_held and @span <= max(old @span, 200_000) { @middle() == old @middle() }

  if @is_held { @aside = @middle() - @hz }
  @span = (F64(@span) / scale).to_int_clamped(narrowest_span, widest_span)
}

// The frequency that's this far across the picture, from 0 at the left to 1 at the right.
pub fn Tuning.hz_at(self, across: F64) -> Int {
  (F64(@middle()) + (across - 0.5) * F64(@span)).round().to_int_clamped()
}

pub fn Tuning.across(self, hz: Int) -> F64 { 0.5 + F64(hz - @middle()) / F64(@span) }

// Whatever is heard has to be seen. So if any of that is beyond the picture's edge, all of it is
// shown in a strip, which is a little picture with this tuning.
pub fn Tuning.strip(self) -> Tuning? {
  // A picture that hasn't been slid away from the needle never needs one.
  claim if @aside == 0 { result is none }

  if (@hz - @middle()).abs() + reach_hz <= @span / 2 { return none }
  Tuning { hz: @hz, span: narrowest_span }
}

pub fn Tuning.column(self, hz: Int, width: Width) -> Size? {
  claim if result is some(column) { column < width }
  claim if @strip() is none and @hz - reach_hz < hz < @hz + reach_hz { result is not none }

  left = @middle() - @span / 2
  if left <= hz < left + @span { (hz - left) * width / @span } else { none }
}

// The round frequencies to mark on the picture's scale, of which there are at most `most` + 1.
pub fn Tuning.marks(self, most: Int) -> List<Int> {
  steps = [1000, 2000, 5000, 10_000, 20_000, 50_000]
  step = steps.first_where(it => it * most >= @span) else 100_000
  first = max(@hz_at(0.0), lowest_hz).ceil_div(step)
  last = min(@hz_at(1.0), highest_hz) / step
  List.filled_by(max(0, last - first + 1), i => (first + i) * step)
}

// A frequency in kHz, to the nearest tenth, such as "6,165.0".
pub fn khz_text(hz: Int) -> Text {
  tenths = (hz + 50) / 100
  "{(tenths / 10).with_commas()}.{tenths % 10}"
}
