// What time it is on the band, and the last few seconds of the air. state/timekeeper.stet moves it
// on. The clock says which tick is *due*, and the page shows the tick that's *now*. That's behind
// the clock while the page is late, or is hurrying after a doze.
import storage
import ../broadcast/air { Air }
import ../broadcast/calls
import ../world/calendar
import ../world/pace { Follower, Setting, Step }
import ../world/ticks { Tick }
import ./device

pub const history_size = 360

var first_setting = Setting(device.moment())
live setting = storage.slot("night-dial.clock", @first_setting)

// The oldest comes first.
pub var history: List<Frozen<Air>> = []
pub var rows_made = 0

pub live latest = @history.last() else Frozen.of(Air { tick: 0 })
pub live now = @latest.tick
pub live season = calendar.season_of(@now)

var follower = Follower(@setting.value, device.moment())
pub live is_hurrying = @follower.is_hurrying()
pub live has_new_doze = @setting.value.lead != @follower.lead

// The tick that was due when the page last looked at the clock. A doze moves this all at once, so
// plans that are made from it needn't be made again for each day that flies by.
pub var due_at_last_look = due()

// The next clear calls change only when a call begins, so they're sought from this.
pub live last_call = @due_at_last_look - calls.since_last(@due_at_last_look)

pub fn due() -> Tick { @setting.value.tick_at(device.moment()) }

// Fills the picture with what was in the air just before the page was opened.
pub fn begin() {
  if @setting.found is none { @setting.set(@first_setting) }
  last = @follower.shown
  for tick in last - history_size + 1..=last { record(Air.at(tick)) }
}

// Returns the ticks to show next, each of which the caller has to record.
pub fn look_at_clock() -> List<Step> {
  @due_at_last_look = due()
  @follower.advance(@setting.value, device.moment())
}

pub fn record(take next: Air) {
  if @history.size == history_size { _ = @history.remove(0) }
  @history.push(Frozen.of(next))
  @rows_made += 1
}

// This starts from the newest saved setting, since a frozen tab may have missed another's doze.
pub fn doze_to(tick: Tick) {
  moment = device.moment()
  @setting.change(it => it.doze_to(tick, moment))
}

// Dozes to a tick before a call, and has any doze that's under way end in time for that call too.
pub fn wake_for(call: Tick, to: Tick) {
  moment = device.moment()
  @setting.change(it => {
    it.doze_to(to, moment)
    it.alarm = call
  })
}
