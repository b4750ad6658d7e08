import icons { Icon }
import ../state/speaker

// Lies over the picture until the set is first switched on.
pub view Welcome() {
  var has_been_on = false

  task remember_switch {
    await until speaker.is_on
    @has_been_on = true
  }

  if not @has_been_on {
    <div class="welcome">
      <h2>"Somewhere out in the dark, a tune is playing."</h2>
      <p>
        "Each bright thread is a signal. Drag the band to tune along it, and scroll or pinch to look closer."
      </p>
      <button class="primary" on.click={speaker.switch_on()}>
        <Icon name={icons.power}/>"Switch on and listen"
      </button>
    </div>
  } else if speaker.is_on and speaker.is_broken {
    <p class="silence" role="alert">
      "This browser won't make the sound, but you can still go by the picture."
    </p>
  }
}
