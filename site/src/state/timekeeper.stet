// Keeps the page up with the band's clock, and passes each tick to the desk and to the picture.
// Which ticks are shown and which are heard is decided in world/pace.stet.
import ../broadcast/rehearsal { air_with }
import ../world/ticks
import ./desk
import ./device
import ./night
import ./speaker

// A working timer leaves the page one tick behind at most, and the other allows for its jitter.
const most_ticks_on_time = 2

// A hidden tab may get only one timer a second, and this is a little later than that leaves it.
const most_ticks_unstalled = ticks.per_second + 5

// Another tab may have dozed during a stall, so the news of that is given this long to come.
const wait_for_news = 100ms

// How the controls have stood since the page last caught up with the clock.
var standing_setup = speaker.setup

// When the page found that it had stalled, if it has yet to catch up.
var stall_ended: MonotonicTime? = none

// This runs on a timer, since a hidden tab gets no frames and someone may still be listening to it.
task keep_time_by_timer {
  night.begin()
  loop {
    await sleep(Duration.from_ms(ticks.tick_ms - device.moment().ms().floor_mod(ticks.tick_ms)))
    catch_up_unless_awaiting_news()
  }
}

// A browser puts input first, then frames and then timers. So on a slow device, a drag can keep
// either of the others from ever running.
task keep_time_by_input {
  loop {
    await Window.wait_for(["pointermove", "wheel", "keydown"])
    if is_timer_late() { catch_up_unless_awaiting_news() }
  }
}

task keep_time_by_frames {
  loop {
    _ = await Window.next_frame()
    if is_timer_late() { catch_up_unless_awaiting_news() }
  }
}

// The sound goes on while the page is late, so the ticks that it missed belong to the old controls,
// and come before any doze.
task catch_up_at_each_change {
  loop {
    await until speaker.setup != @standing_setup or night.has_new_doze
    catch_up()
  }
}

fn ticks_since_last_look() -> Int { night.due() - night.due_at_last_look }

fn is_timer_late() -> Bool { ticks_since_last_look() > most_ticks_on_time }

fn catch_up_unless_awaiting_news() {
  if ticks_since_last_look() > most_ticks_unstalled {
    ended = @stall_ended else Clock.monotonic()
    @stall_ended = ended
    if Clock.monotonic() - ended < wait_for_news { return }
  }

  catch_up()
}

fn catch_up() {
  steps = night.look_at_clock()
  for step in steps {
    // The newest tick is still being played.
    setup = if step == steps.last() { speaker.setup } else { @standing_setup }
    air = air_with(setup.practice, step.tick)
    if step.is_heard and setup.plays_band_at(step.tick) { desk.listen(air, setup.needle) }
    night.record(air)
  }

  (@standing_setup, @stall_ended) = (speaker.setup, none)
}
