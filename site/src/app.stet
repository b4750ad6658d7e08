import widgets/tooltips
import ./broadcast/rehearsal { air_with }
import ./state/desk
import ./state/device { DeviceClock, RealClock }
import ./state/keys
import ./state/night
import ./state/speaker
import ./state/touch
import ./views/band { Band }
import ./views/cards { CardInHand }
import ./views/controls { Controls, WholeBand }
import ./views/double_press { Cover }
import ./views/globe { Globe }
import ./views/masthead { Masthead }
import ./views/notepad { Notepad }
import ./views/shelf { Shelf }
import ./world/ticks

with DeviceClock = RealClock {}

// How the controls have stood since the page last caught up with the clock.
var standing = speaker.setup

// When the page found that it had stalled, if it has yet to catch up.
var stall_ended: MonotonicTime? = none

// This runs on a timer, since a hidden tab gets no frames and someone may still be listening to it.
task keep_time {
  night.begin()
  loop {
    await sleep(Duration.from_ms(ticks.tick_ms - device.now().ms().floor_mod(ticks.tick_ms)))
    keep_up()
  }
}

// A browser puts input first, then frames and then timers. So on a slow device, a drag can keep
// either of the others from ever running.
task keep_time_by_input {
  loop {
    await Window.wait_for(["pointermove", "wheel", "keydown"])
    if night.is_late() { keep_up() }
  }
}

task keep_time_by_frames {
  loop {
    _ = await Window.next_frame()
    if night.is_late() { keep_up() }
  }
}

// Another tab may have dozed during a stall, so the news of that is given a moment to come.
fn keep_up() {
  if night.has_stalled() {
    ended = @stall_ended else Clock.monotonic()
    @stall_ended = ended
    if Clock.monotonic() - ended < 100ms { return }
  }

  catch_up()
}

// The sound goes on while the page is late, so the ticks that it missed belong to the old controls,
// and come before any doze.
task follow_controls {
  loop {
    await until speaker.setup != @standing or night.has_new_doze
    catch_up()
  }
}

fn catch_up() {
  steps = night.next_steps()
  for step in steps {
    // The newest tick is still being played.
    setup = if step == steps.last() { speaker.setup } else { @standing }
    now = air_with(setup.practice, step.tick)
    if step.is_heard and setup.plays_band_at(step.tick) { desk.listen(now, setup.needle) }
    night.record(now)
  }

  (@standing, @stall_ended) = (speaker.setup, none)
}

view Page() {
  <div class="page dark" on.keydown={keys.press(event)} on.pointerdown={touch.count_fingers(event)}>
    <Masthead/>
    <main class="desk">
      <section id="set" class="set" aria-label="The radio" tabindex="-1">
        <WholeBand/><Band/><Controls/>
      </section>
      <div class="beside"><Globe/><Notepad/></div>
    </main>
    <Shelf/>
    <CardInHand/>
    <Cover/>
    <tooltips.Tooltips/>
  </div>
}
