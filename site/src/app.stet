import widgets/tooltips
import ./state/device { DeviceClock, RealClock }
import ./state/keys
import ./state/timekeeper  // Nothing calls this, but its tasks start with the page.
import ./state/touch
import ./views/band { Band }
import ./views/cards { CardInHand }
import ./views/controls { Controls, WholeBand }
import ./views/double_press { Cover }
import ./views/globe { Globe }
import ./views/masthead { Masthead }
import ./views/notepad { Notepad }
import ./views/shelf { Shelf }

with DeviceClock = RealClock {}

view Page() {
  <div class="page dark" on.keydown={keys.press(event)} on.pointerdown={touch.count_fingers(event)}>
    <Masthead/>
    <main class="desk">
      <section id="set" class="set" aria-label="The radio" tabindex="-1">
        <WholeBand/><Band/><Controls/>
      </section>
      <div class="beside"><Globe/><Notepad/></div>
    </main>
    <Shelf/>
    <CardInHand/>
    <Cover/>
    <tooltips.Tooltips/>
  </div>
}
