// The picture, with its scale and its needle, and the gestures that move it.
import extra/gestures
import extra/zoomable/buttons { Buttons }
import ../broadcast/air { highest_hz, lowest_hz }
import ../receiver/tuning { Tuning, reach_hz }
import ../state/radio
import ../state/touch
import ./tags { Tags }
import ./waterfall { Waterfall }
import ./welcome { Welcome }

// A click or a drag that ends within this many pixels of a station settles on it.
const click_slack = 16.0
const drag_slack = 7.0

type Gesture = press | drag | pinch
type Effect = zoom | look | tune | nothing

table effect_of_move(gesture: Gesture, is_held: Bool, has_met_hold: Bool) -> Effect {
  // Fingers never pinch evenly or lift together, so a pinch that panned would lose the station.
  :pinch | _     | _     => :zoom
  _      | true  | _     => :look
  // Letting go mustn't retune, so what's left of a gesture on a held dial doesn't turn a free one.
  _      | false | true  => :nothing
  _      | false | false => :tune
}

// With all of the band in view there's nothing to slide, so a free needle follows the pointer.
fn drag_by(fraction: F64) {
  radio.slide(if radio.dial.shows_all() { -fraction } else { fraction })
}

fn turn_wheel(event: PointerEvent) {
  motion = gestures.wheel(event)
  if motion.dx.abs() > motion.dy.abs() {
    radio.slide(motion.dx / event.width)
  } else {
    radio.zoom(gestures.wheel(event, always_zooms: true).scale)
  }
}

fn settle_near(across: F64, slack: F64) {
  radio.settle_near(radio.dial.hz_at(across), (slack * F64(radio.dial.span)).to_int_clamped())
}

fn percent_across_picture(hz: Int) -> F64 {
  (radio.dial.across(hz) * 100.0).clamp(0.0, 100.0).round_to(2)
}

pub view Band() {
  var pointers = gestures.Pointers.new()
  var gesture = Gesture.press

  // Whether the dial was held as this gesture began, or at any of its moves.
  var has_met_hold = false

  live stroke = touch.stroke<F64>(
    on.move: drag_by(value),
    on.undo: if not @has_met_hold { radio.turn_to(value) },
  )

  fn press(event: PointerEvent) {
    @gesture = if @pointers.count() == 0 { :press } else { :pinch }
    if @gesture == :press { @has_met_hold = radio.dial.is_held }
    if event.button == 0 { @pointers.press(event) }
    @stroke.press(event, radio.dial.hz)
  }

  fn move(event: PointerEvent) {
    motion = @pointers.move(event) else return
    if @gesture == :press { @gesture = :drag }
    if radio.dial.is_held { @has_met_hold = true }
    dragged = (@stroke.held_back else 0.0) + motion.dx / event.width
    match effect_of_move(@gesture, radio.dial.is_held, @has_met_hold) {
      :zoom => radio.zoom(motion.scale)
      :look => @stroke.offer(dragged, needs_no_wait: true)
      :tune => @stroke.offer(dragged)
      :nothing => {}
    }

    @stroke.follow(event)
  }

  fn lift(event: PointerEvent) {
    is_click = @pointers.lift(event)
    if not @stroke.lift(event) or @has_met_hold { return }
    if is_click {
      settle_near(event.x / event.width, click_slack / event.width)
    } else if @gesture == :drag {
      settle_near(radio.dial.across(radio.dial.hz), drag_slack / event.width)
    }
  }

  fn cancel(event: PointerEvent) {
    @pointers.cancel(event)
    @stroke.cancel()
  }

  <div class="band">
    <div
      class="glass"
      on.pointerdown={press(event)}
      on.pointermove={move(event)}
      on.pointerup={lift(event)}
      on.pointercancel={cancel(event)}
      on.wheel.prevent={turn_wheel(event)}
    >
      <Scale/>
      <Waterfall/>
      <div class="beyond" style.left="0" style.width="{percent_across_picture(lowest_hz)}%"></div>
      <div class="beyond" style.left="{percent_across_picture(highest_hz)}%" style.right="0"></div>
      <Needle dial={radio.dial}/>
      if radio.dial.strip() is some(dial) { <Strip dial={dial}/> }
    </div>
    <Welcome/>
    <Buttons
      can_zoom_in={radio.dial.span > tuning.narrowest_span}
      can_zoom_out={not radio.dial.shows_all()}
      on.zoom={radio.zoom(value)}
    />
  </div>
}

view Needle(dial: Tuning) {
  <div
    class="needle"
    class.locked={radio.locked is not none}
    style.left="{(dial.across(dial.hz) * 100.0).round_to(2)}%"
    style.width="{200.0 * F64(reach_hz) / F64(dial.span)}%"
  ></div>
}

// What's being heard, at the edge where it left the picture.
view Strip(dial: Tuning) {
  <div class="strip" class.above={radio.dial.across(dial.hz) > 0.5}>
    <b>{tuning.khz_text(dial.hz)}</b>
    <Waterfall is_strip={true}/>
    <Needle dial={dial}/>
  </div>
}

view Scale() {
  <div class="scale" class.whole={radio.dial.shows_all()} aria-hidden="true">
    <Tags/>
    for hz in radio.dial.marks(8) {
      <span style.left="{percent_across_picture(hz)}%">{(hz / 1000).with_commas()}</span>
    }
  </div>
}
