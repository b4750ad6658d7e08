// The dial of the whole band, and the row of controls under the picture.
import icons { Icon }
import ../broadcast/air { highest_hz, lowest_hz }
import ../receiver/seeking
import ../receiver/tuning
import ../state/keys
import ../state/night
import ../state/radio
import ../state/speaker
import ../state/touch
import ../world/stations { stations }

fn percent_along_band(hz: Int) -> F64 {
  (100.0 * F64(hz - lowest_hz) / F64(highest_hz - lowest_hz)).clamp(0.0, 100.0).round_to(2)
}

pub view WholeBand() {
  <div class="whole-band">
    <div class="face" aria-hidden="true">
      <div
        class="window"
        style.left="{percent_along_band(radio.dial.hz_at(0.0))}%"
        style.right="{100.0 - percent_along_band(radio.dial.hz_at(1.0))}%"
      ></div>
      for hz in lowest_hz..=highest_hz by 50_000 {
        <span style.left="{percent_along_band(hz)}%">{(hz / 1000).with_commas()}</span>
      }
      for id in seeking.arriving(night.latest) {
        <i
          style.left="{percent_along_band(stations[id].hz())}%"
          style.width="{4 + night.latest.strengths[id] / 12}px"
        ></i>
      }
    </div>
    <Slider
      aria-label="Tuning"
      aria-valuetext="{tuning.khz_text(radio.dial.hz)} kilohertz"
      min={lowest_hz}
      max={highest_hz}
      step="100"
      disabled={radio.dial.is_held}
      position={radio.dial.hz}
      on.slide={radio.turn_to(value)}
      on.release={radio.settle_near(radio.dial.hz, 3000)}
    />
  </div>
}

pub view Controls() {
  <div class="controls">
    <Meter/>
    <div class="tuner">
      <button
        class="icon"
        aria-label="Previous station"
        data-tip="Previous station"
        disabled={radio.dial.is_held}
        on.click={radio.seek_down()}
      >
        <Icon name={icons.chevrons_left}/>
      </button>
      <p class="frequency"><b>{tuning.khz_text(radio.dial.hz)}</b>" kHz"</p>
      <button
        class="icon"
        aria-label="Next station"
        data-tip="Next station"
        disabled={radio.dial.is_held}
        on.click={radio.seek_up()}
      >
        <Icon name={icons.chevrons_right}/>
      </button>
      <button class="small hold" aria-pressed={radio.dial.is_held} on.click={radio.flip_hold()}>
        <Icon name={if radio.dial.is_held { icons.lock } else { icons.lock_open }}/>"Hold the dial"
      </button>
    </div>
    <div class="loudness">
      <Icon name={icons.volume_2}/>
      <Slider
        aria-label="Volume"
        min="0"
        max="100"
        position={speaker.volume}
        on.keydown={keys.keep_arrows(event)}
        on.slide={speaker.set_volume(value)}
      />
      <button
        class="icon power"
        aria-label="Power"
        data-tip="Power"
        aria-pressed={speaker.is_on}
        on.click={speaker.flip_switch()}
      >
        <Icon name={icons.power}/>
      </button>
    </div>
  </div>
}

// The browser's slider jumps to a finger as it lands. This one waits to see what the finger does.
view Slider(position: Int, on.slide: Int, on.release, ...input) {
  live stroke = touch.stroke<Int>(on.move: on.slide(value), on.undo: on.slide(value))

  // The browser slides for as long as a finger is down, even one that has no pointer.
  var is_touched = false

  // An element that heard both the press and the moves would take the mouse from the thumb.
  <span class="slider" on.pointerdown={@stroke.press(event, position)}>
    <input
      type="range"
      value={position}
      on.input={@stroke.offer(value, needs_no_wait: not @is_touched)}
      on.pointermove={@stroke.follow(event)}
      on.pointerup={if @stroke.lift(event) { on.release() }}
      on.pointercancel={@stroke.cancel()}
      on.touchstart={@is_touched = true}
      on.touchend={@is_touched = false}
      on.touchcancel={@is_touched = false}
      ...
    />
  </span>
}

view Meter() {
  live reading = 9.0 * radio.signal.sqrt()

  <svg
    class="meter"
    viewBox="-70 -110 140 56"
    role="img"
    aria-label="Signal {@reading.to_fixed(0)} of 9"
  >
    for mark in 0..=9 {
      <g transform="rotate({mark * 8 - 36})">
        <line y1="-96" y2="-90"/>
        if mark % 2 == 1 { <text y="-99">"{mark}"</text> }
      </g>
    }
    <line
      class="pointer"
      y1="-73"
      y2="-98"
      transform="rotate({(@reading * 8.0 - 36.0).round_to(1)})"
    />

    // The needle comes out from behind this cover, and so never crosses the word.
    <circle r="74"/>
    <text class="word" y="-58">"SIGNAL"</text>
  </svg>
}
