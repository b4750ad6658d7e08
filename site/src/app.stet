import widgets/tooltips
import ./broadcast/air { Air }
import ./state/night
import ./views/band { Band }
import ./views/controls { Controls, WholeBand }
import ./world/ticks

// This runs on a timer, since a hidden tab gets no frames and someone may still be listening to it.
task keep_time {
  night.begin()
  loop {
    await sleep(Duration.from_ms(ticks.tick_ms - Clock.now().ms().floor_mod(ticks.tick_ms)))
    for tick in night.next_ticks() { night.record(Air.at(tick)) }
  }
}

view Page() {
  <div class="page dark">
    <header class="masthead">
      <h1>"Along the Night Dial"</h1>
      <p class="clock">
        <small>"Night {ticks.night_of(night.now)}"</small><b>{ticks.clock_text(night.now)}</b>
      </p>
    </header>
    <main class="desk">
      <section class="set" aria-label="The radio"><WholeBand/><Band/><Controls/></section>
    </main>
    <tooltips.Tooltips/>
  </div>
}
