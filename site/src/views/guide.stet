import widgets/shortcuts
import ../state/keys

pub view Guide() {
  <div class="columns guide">
    <section class="stack">
      <h2>"Reading the picture"</h2>
      <p>
        "The present is at the top. A station is a bright thread with its sound mirrored on each side, low notes close in and high notes farther out. Streaks are lightning, and lone wandering threads are whistles."
      </p>
      <p>"Zoom in on anything odd. Two stations draw pictures."</p>
    </section>
    <section class="stack">
      <h2>"Holding the dial"</h2>
      <p>
        "Press “Hold the dial”, or H, and no stray touch can retune the set. Drag or scroll sideways to bring a neighbor to the middle, and zoom in on it. You still hear your own station, and if it leaves the picture, a strip at the edge keeps it in sight."
      </p>
      <p>
        "Press again to let go, and the picture slides back to the needle. A frequency in the handbook lets go and tunes, and so does “Wake me” if you have the station's card."
      </p>
    </section>
    <section class="stack">
      <h2>"Following the dark"</h2>
      <p>
        "A station over 4,000 km away needs darkness all along its path, so try the east at dusk and the west before dawn. Daylight soaks up the bottom of the band most, and at night the top skips over nearby listeners."
      </p>
      <p>"An hour here takes two minutes, and the stations carry on while you're away."</p>
    </section>
    <section class="stack">
      <h2>"Earning a card"</h2>
      <p>
        "Every station plays its signature tune on the hour, and at twenty and forty minutes past. Stay on it until the whole tune is on your notepad, and then say whose it is. If you're wrong, you'll have to hear it again."
      </p>
    </section>
    <section class="stack">
      <h2>"The turning year"</h2>
      <p>
        "Your first night is 21 October. Winter is December to February, and spring, summer and autumn have three months each. Long winter nights keep far paths open, and in summer some stay shut for months."
      </p>
      <p>"You can doze an hour, sleep until dusk, or sleep a month, which is 30 days."</p>
    </section>
    <section class="stack">
      <h2>"Planning"</h2>
      <p>
        "A call is clear if the station can be made out from its first note to the end of its last. The handbook gives each station's next clear call, and can be sorted by it. Its bars show this noon to the next."
      </p>
      <p>
        "“Wake me” dozes until five minutes before that call. If you have the station's card it tunes the set too, and if not, you'll have to find the signal. Leave the set switched on."
      </p>
    </section>
    <section class="stack">
      <h2>"Season stamps"</h2>
      <p>
        "Each card has places for four stamps, so there are 80 in all. A new card comes with the one for the season when you heard its tune, and a card from before there were stamps has autumn's."
      </p>
      <p>
        "For each of the others, hear every note of its tune within one call in that season. There's no need to name it again. The handbook and the notepad say who still owes this season's stamp, and “Skip the wait” takes you to the next clear call."
      </p>
    </section>
    <section class="stack">
      <h2>"Keys"</h2>
      <shortcuts.Sheet commands={keys.commands}/>
      <p>"While the globe has the focus, the arrows turn it instead."</p>
    </section>
  </div>
}
