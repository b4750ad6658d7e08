import widgets/tooltips
import ./broadcast/air { Air }
import ./state/night
import ./views/band { Band }
import ./views/controls { Controls, WholeBand }
import ./views/masthead { Masthead }
import ./world/ticks

// This runs on a timer, since a hidden tab gets no frames and someone may still be listening to it.
task keep_time {
  night.begin()
  loop {
    await sleep(Duration.from_ms(ticks.tick_ms - Clock.now().ms().floor_mod(ticks.tick_ms)))
    for tick in night.next_ticks() { night.record(Air.at(tick)) }
  }
}

view Page() {
  <div class="page dark">
    <Masthead/>
    <main class="desk">
      <section class="set" aria-label="The radio"><WholeBand/><Band/><Controls/></section>
    </main>
    <tooltips.Tooltips/>
  </div>
}
