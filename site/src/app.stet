import widgets/tooltips
import ./broadcast/rehearsal { air_with }
import ./state/desk
import ./state/device { DeviceClock, RealClock }
import ./state/keys
import ./state/night
import ./state/speaker
import ./state/touch
import ./views/band { Band }
import ./views/cards { CardInHand }
import ./views/controls { Controls, WholeBand }
import ./views/double_press { Cover }
import ./views/globe { Globe }
import ./views/masthead { Masthead }
import ./views/notepad { Notepad }
import ./views/shelf { Shelf }
import ./world/ticks

with DeviceClock = RealClock {}

// How the controls have stood since the page last caught up with the clock.
var standing = speaker.setup

// This runs on a timer, since a hidden tab gets no frames and someone may still be listening to it.
task keep_time {
  night.begin()
  loop {
    await sleep(Duration.from_ms(ticks.tick_ms - device.now().ms().floor_mod(ticks.tick_ms)))
    catch_up()
  }
}

// The sound goes on while the page is late, so the ticks that it missed belong to the old controls.
task follow_controls {
  loop {
    await until speaker.setup != @standing
    catch_up()
  }
}

fn catch_up() {
  due = night.next_ticks()
  for tick in due {
    // The newest tick is still being played.
    setup = if tick == due.last() { speaker.setup } else { @standing }
    now = air_with(setup.practice, tick)
    if setup.plays_band_at(tick) and not night.is_hurrying { desk.listen(now, setup.needle) }
    night.record(now)
  }

  @standing = speaker.setup
}

view Page() {
  <div class="page dark" on.keydown={keys.press(event)} on.pointerdown={touch.count_fingers(event)}>
    <Masthead/>
    <main class="desk">
      <section id="set" class="set" aria-label="The radio" tabindex="-1">
        <WholeBand/><Band/><Controls/>
      </section>
      <div class="beside"><Globe/><Notepad/></div>
    </main>
    <Shelf/>
    <CardInHand/>
    <Cover/>
    <tooltips.Tooltips/>
  </div>
}
