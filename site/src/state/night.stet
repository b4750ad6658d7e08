// The passing of time, and the last few seconds of the air.
import storage
import ../broadcast/air { Air }
import ../world/pace { Setting }
import ../world/ticks { Tick }

pub const history_size = 360

var first_setting = Setting(Clock.now())
live setting = storage.slot("night-dial.clock", @first_setting)

// The oldest comes first.
pub var history: List<Frozen<Air>> = []
pub var rows_made = 0
pub var is_hurrying = false

pub live latest = @history.last() else Frozen.of(Air { tick: 0 })
pub live now = @latest.tick

pub fn due() -> Tick { @setting.value.tick_at(Clock.now()) }

// Fills the picture with what was in the air just before the page was opened.
pub fn begin() {
  if @setting.found is none { @setting.set(@first_setting) }
  last = due()
  for tick in last - history_size + 1..=last { record(Air.at(tick)) }
}

// Time only goes forward, so a tick that has already passed changes nothing.
pub fn skip_to(tick: Tick) {
  @setting.set(Setting { lead: @setting.value.lead + max(0, tick - due()) })
}

pub fn next_ticks() -> List<Tick> {
  @is_hurrying = pace.is_far_behind(@now, due())
  pace.next_ticks(@now, due())
}

pub fn record(take next: Air) {
  if @history.size == history_size { _ = @history.remove(0) }
  @history.push(Frozen.of(next))
  @rows_made += 1
}
