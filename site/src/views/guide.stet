import widgets/shortcuts
import ../state/keys

pub view Guide() {
  <div class="columns guide">
    <section class="stack">
      <h2>"Reading the picture"</h2>
      <p>
        "The present is at the top. A station is a bright thread with its sound mirrored on each side, low notes close in and high notes farther out. Streaks are lightning, and lone wandering threads are whistles."
      </p>
      <p>"Zoom in on anything odd. Two stations draw pictures."</p>
    </section>
    <section class="stack">
      <h2>"Following the dark"</h2>
      <p>
        "A station over 4,000 km away needs darkness all along its path, so try the east at dusk and the west before dawn. Daylight soaks up the bottom of the band most, and at night the top skips over nearby listeners."
      </p>
      <p>"An hour here takes two minutes, and the stations carry on while you're away."</p>
    </section>
    <section class="stack">
      <h2>"Earning a card"</h2>
      <p>
        "Every station plays its signature tune on the hour, and at twenty and forty minutes past. Stay on it until the whole tune is on your notepad, and then say whose it is. If you're wrong, you'll have to hear it again."
      </p>
    </section>
    <section class="stack">
      <h2>"Keys"</h2>
      <shortcuts.Sheet commands={keys.commands}/>
      <p>"While the globe has the focus, the arrows turn it instead."</p>
    </section>
  </div>
}
