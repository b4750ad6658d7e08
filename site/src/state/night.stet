// The passing of time, and the last few seconds of the air.
import storage
import ../broadcast/air { Air }
import ../broadcast/calls
import ../world/calendar
import ../world/pace { Setting }
import ../world/ticks { Tick }
import ./device

pub const history_size = 360

var first_setting = Setting(device.now())
live setting = storage.slot("night-dial.clock", @first_setting)

// The oldest comes first.
pub var history: List<Frozen<Air>> = []
pub var rows_made = 0
pub var is_hurrying = false
var was_far_behind = false

// When the page was last keeping up, by the real clock and by the band's.
var kept_up_at = Clock.monotonic()
var kept_up_to = due()

// The tick that the clock is hurrying to, or else the present one. Plans are made from this, so
// that they needn't be made again for each day that flies by.
pub var goal = due()

// The next clear calls change only when a call begins, so they're sought from this.
pub live last_call = @goal - calls.since_last(@goal)
pub live season = calendar.season_of(@now)

pub live latest = @history.last() else Frozen.of(Air { tick: 0 })
pub live now = @latest.tick

pub fn due() -> Tick { @setting.value.tick_at(device.now()) }

// Fills the picture with what was in the air just before the page was opened.
pub fn begin() {
  if @setting.found is none { @setting.set(@first_setting) }
  last = due()
  for tick in last - history_size + 1..=last { record(Air.at(tick)) }
}

// This starts from the newest saved setting, since a frozen tab may have missed another's doze.
pub fn skip_to(tick: Tick) {
  moment = device.now()
  @setting.change(it => it.skip_to(tick, moment))
}

pub fn next_ticks() -> List<Tick> {
  @goal = due()
  is_far_behind = pace.is_far_behind(@now, @goal)

  // A hurry ends with a run of ticks that all come at once, and nobody hears those either.
  @is_hurrying = is_far_behind or @was_far_behind
  @was_far_behind = is_far_behind
  if not is_far_behind { (@kept_up_at, @kept_up_to) = (Clock.monotonic(), @goal) }
  is_late = pace.is_overdue(@goal - @kept_up_to, Clock.monotonic() - @kept_up_at)
  pace.next_ticks(@now, @goal, is_late: is_late)
}

pub fn record(take next: Air) {
  if @history.size == history_size { _ = @history.remove(0) }
  @history.push(Frozen.of(next))
  @rows_made += 1
}
