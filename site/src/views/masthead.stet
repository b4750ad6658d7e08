// The title, the clock, and the ways to pass the time.
import icons { Icon }
import ../state/night
import ../world/calendar
import ../world/earth
import ../world/ticks

// This goes on from any doze that's under way, as the other buttons do.
fn sleep_until_dusk() {
  due = night.due()
  if earth.is_day_at_home(due) { night.doze_to(earth.dusk_after(due)) }
}

pub view Masthead() {
  live is_day = earth.is_day_at_home(night.now)

  <header class="masthead">
    <h1>"Along the Night Dial"</h1>
    <div class="when">
      <p class="date">"{calendar.date_text(night.now)}, {night.season.name}"</p>
      <p class="clock">
        <small>
          if @is_day { "Daylight" } else { "Night {ticks.night_of(night.now)}" }
        </small>
        <b>{ticks.clock_text(night.now)}</b>
      </p>
    </div>
    // This comes and goes during a long doze, so it's placed where it can't move the other two.
    if @is_day {
      <button class="dusk" on.click={sleep_until_dusk()}>
        <Icon name={icons.sunset}/>"Sleep until dusk"
      </button>
    }
    <div class="dozes">
      <button on.click={night.doze_to(night.due() + ticks.per_hour)}>
        <Icon name={icons.moon}/>"Doze an hour"
      </button>
      <button on.click={night.doze_to(night.due() + 30 * ticks.per_day)}>
        <Icon name={icons.calendar_days}/>"Sleep a month"
      </button>
    </div>
  </header>
}
