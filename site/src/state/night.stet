// The passing of time, and the last few seconds of the air.
import storage
import ../broadcast/air { Air }
import ../broadcast/calls
import ../world/calendar
import ../world/pace { Follower, Setting, Step }
import ../world/ticks { Tick }
import ./device

pub const history_size = 360

var first_setting = Setting(device.now())
live setting = storage.slot("night-dial.clock", @first_setting)

// The oldest comes first.
pub var history: List<Frozen<Air>> = []
pub var rows_made = 0

var follower = Follower(@setting.value, device.now())
pub live is_hurrying = @follower.is_hurrying()
pub live has_new_doze = @setting.value.lead != @follower.lead

// The tick that the clock is hurrying to, or else the present one. Plans are made from this, so
// that they needn't be made again for each day that flies by.
pub var goal = due()

// The next clear calls change only when a call begins, so they're sought from this.
pub live last_call = @goal - calls.since_last(@goal)
pub live season = calendar.season_of(@now)

pub live latest = @history.last() else Frozen.of(Air { tick: 0 })
pub live now = @latest.tick

pub fn due() -> Tick { @setting.value.tick_at(device.now()) }

// Fills the picture with what was in the air just before the page was opened.
pub fn begin() {
  if @setting.found is none { @setting.set(@first_setting) }
  last = @follower.shown
  for tick in last - history_size + 1..=last { record(Air.at(tick)) }
}

// This starts from the newest saved setting, since a frozen tab may have missed another's doze.
pub fn doze_to(tick: Tick) {
  moment = device.now()
  @setting.change(it => it.doze_to(tick, moment))
}

// Dozes to a tick before a call, and has any doze that's under way end in time for that call too.
pub fn wake_for(call: Tick, to: Tick) {
  moment = device.now()
  @setting.change(it => {
    it.doze_to(to, moment)
    it.alarm = call
  })
}

pub fn is_late() -> Bool { due() - @goal > 2 }

// This is later than a hidden tab ever is, if it gets one timer a second.
pub fn has_stalled() -> Bool { due() - @goal > ticks.per_second + 5 }

pub fn next_steps() -> List<Step> {
  @goal = due()
  @follower.advance(@setting.value, device.now())
}

pub fn record(take next: Air) {
  if @history.size == history_size { _ = @history.remove(0) }
  @history.push(Frozen.of(next))
  @rows_made += 1
}
