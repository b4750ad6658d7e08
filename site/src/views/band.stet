// The picture, with its scale and its needle, and the gestures that move it.
import extra/gestures
import extra/zoomable/buttons { Buttons }
import ../broadcast/air { highest_hz, lowest_hz }
import ../receiver/tuning { Tuning, reach_hz }
import ../state/radio
import ../state/touch
import ./tags { Tags }
import ./waterfall { Waterfall }
import ./welcome { Welcome }

// A click or a drag that ends within this many pixels of a station settles on it.
const click_slack = 16.0
const drag_slack = 7.0

type Gesture = press | drag | pinch

fn turn_wheel(event: PointerEvent) {
  motion = gestures.wheel(event)
  if motion.dx.abs() > motion.dy.abs() {
    radio.slide(motion.dx / event.width)
  } else {
    radio.zoom(gestures.wheel(event, always_zooms: true).scale)
  }
}

fn settle_near(across: F64, slack: F64) {
  radio.settle_near(radio.dial.hz_at(across), (slack * F64(radio.dial.span)).to_int_clamped())
}

fn percent(hz: Int) -> F64 {
  (radio.dial.across(hz) * 100.0).clamp(0.0, 100.0).round_to(2)
}

pub view Band() {
  var pointers = gestures.Pointers.new()
  var gesture = Gesture.press
  live stroke = touch.stroke()
  var hz_at_press = 0

  // The pixels that the band has yet to slide, while a drag may still be a scroll or a pinch.
  var held_back = 0.0

  // Letting go mustn't retune, so what's left of a gesture on a held dial doesn't turn a free one.
  var is_only_looking = false

  fn press(event: PointerEvent) {
    @gesture = if @pointers.count() == 0 { :press } else { :pinch }
    if @gesture == :press { @is_only_looking = radio.dial.is_held }
    if event.button == 0 { @pointers.press(event) }
    @stroke.press(event)
    (@hz_at_press, @held_back) = (radio.dial.hz, 0.0)
  }

  fn move(event: PointerEvent) {
    motion = @pointers.move(event) else return
    @stroke.move(event)
    if radio.dial.is_held { @is_only_looking = true }

    // Fingers never pinch evenly or lift together, so a pinch that panned would lose the station.
    if @gesture == :pinch {
      radio.zoom(motion.scale)
    } else if radio.dial.is_held or not @is_only_looking {
      @gesture = :drag
      @held_back += motion.dx
      if radio.dial.is_held or @stroke.works_control { slide(event.width) }
    }
  }

  // With all of the band in view there's nothing to slide, so a free needle follows the pointer.
  fn slide(width: F64) {
    radio.slide((if radio.dial.shows_all() { -@held_back } else { @held_back }) / width)
    @held_back = 0.0
  }

  fn lift(event: PointerEvent) {
    is_click = @pointers.lift(event)
    if not @stroke.lift(event) or @is_only_looking { return }
    if is_click {
      settle_near(event.x / event.width, click_slack / event.width)
    } else if @gesture == :drag {
      if @held_back != 0.0 { slide(event.width) }
      settle_near(radio.dial.across(radio.dial.hz), drag_slack / event.width)
    }
  }

  // The browser has taken the touch over, so it wasn't a drag after all.
  fn cancel(event: PointerEvent) {
    @pointers.cancel(event)
    if @stroke.end() and not @is_only_looking { radio.turn_to(@hz_at_press) }
  }

  <div class="band">
    <div
      class="glass"
      on.pointerdown={press(event)}
      on.pointermove={move(event)}
      on.pointerup={lift(event)}
      on.pointercancel={cancel(event)}
      on.wheel.prevent={turn_wheel(event)}
    >
      <Scale/>
      <Waterfall/>
      <div class="beyond" style.left="0" style.width="{percent(lowest_hz)}%"></div>
      <div class="beyond" style.left="{percent(highest_hz)}%" style.right="0"></div>
      <Needle dial={radio.dial}/>
      if radio.dial.strip() is some(dial) { <Strip dial={dial}/> }
    </div>
    <Welcome/>
    <Buttons
      can_zoom_in={radio.dial.span > tuning.narrowest_span}
      can_zoom_out={not radio.dial.shows_all()}
      on.zoom={radio.zoom(value)}
    />
  </div>
}

view Needle(dial: Tuning) {
  <div
    class="needle"
    class.locked={radio.locked is not none}
    style.left="{(dial.across(dial.hz) * 100.0).round_to(2)}%"
    style.width="{200.0 * F64(reach_hz) / F64(dial.span)}%"
  ></div>
}

// What's being heard, at the edge where it left the picture.
view Strip(dial: Tuning) {
  <div class="strip" class.above={radio.dial.across(dial.hz) > 0.5}>
    <b>{tuning.khz_text(dial.hz)}</b>
    <Waterfall is_strip={true}/>
    <Needle dial={dial}/>
  </div>
}

view Scale() {
  <div class="scale" class.whole={radio.dial.shows_all()} aria-hidden="true">
    <Tags/>
    for hz in radio.dial.marks(8) {
      <span style.left="{percent(hz)}%">{(hz / 1000).with_commas()}</span>
    }
  </div>
}
