import widgets/tooltips
import ./broadcast/rehearsal { air_with }
import ./state/desk
import ./state/keys
import ./state/night
import ./state/speaker
import ./views/band { Band }
import ./views/cards { CardInHand }
import ./views/controls { Controls, WholeBand }
import ./views/globe { Globe }
import ./views/masthead { Masthead }
import ./views/notepad { Notepad }
import ./views/shelf { Shelf }
import ./world/ticks

// This runs on a timer, since a hidden tab gets no frames and someone may still be listening to it.
task keep_time {
  night.begin()
  loop {
    // If the page is late, a set that's switched on meanwhile has missed the ticks before that.
    was_on = speaker.is_on
    await sleep(Duration.from_ms(ticks.tick_ms - Clock.now().ms().floor_mod(ticks.tick_ms)))
    for tick in night.next_ticks() {
      now = air_with(speaker.practice, tick)
      if was_on and speaker.plays_band_at(tick) { desk.listen(now) }
      night.record(now)
    }
  }
}

view Page() {
  <div class="page dark" on.keydown={keys.press(event)}>
    <Masthead/>
    <main class="desk">
      <section id="set" class="set" aria-label="The radio"><WholeBand/><Band/><Controls/></section>
      <div class="beside"><Globe/><Notepad/></div>
    </main>
    <Shelf/>
    <CardInHand/>
    <tooltips.Tooltips/>
  </div>
}
