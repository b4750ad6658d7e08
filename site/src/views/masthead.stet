// The title, the clock, and the ways to pass the time.
import icons { Icon }
import ../state/night
import ../world/ticks

const dawn = 7
const dusk = 17

pub view Masthead() {
  live is_day = dawn <= ticks.hour_of(night.now) < dusk

  <header class="masthead">
    <h1>"Along the Night Dial"</h1>
    <p class="clock">
      <small>
        if @is_day { "Daylight" } else { "Night {ticks.night_of(night.now)}" }
      </small>
      <b>{ticks.clock_text(night.now)}</b>
    </p>
    <button on.click={night.skip_to(night.due() + ticks.per_hour)}>
      <Icon name={icons.moon}/>"Doze an hour"
    </button>
    if @is_day {
      <button on.click={night.skip_to(ticks.same_day_at(night.now, dusk))}>
        <Icon name={icons.sunset}/>"Sleep until dusk"
      </button>
    }
  </header>
}
