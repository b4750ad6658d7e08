// A finger that lands on a control may be about to scroll or pinch. So it works the control only
// once it has gone some way sideways, or has lifted. A mouse works it at once.
import browser

// The first finger of a pinch may slide nearly this many pixels before the second lands.
const least_drag = 20.0

var has_second_finger = false

// This has to hear every press on the page, since a pinch needn't keep to one control.
pub fn count_fingers(event: PointerEvent) {
  press = browser.event_of(event.handle)?.as<browser.PointerEvent>() else return
  @has_second_finger = not press.is_primary
}

var last_scrolled: MonotonicTime? = none

task notice_scrolls {
  loop {
    await Window.wait_for(["scroll"])
    @last_scrolled = Clock.monotonic()
  }
}

task notice_ends_of_scrolls {
  loop {
    await Window.wait_for(["scrollend"])
    @last_scrolled = none
  }
}

// Not every browser says when a scroll has ended.
fn is_page_moving() -> Bool {
  @last_scrolled is some(time) and Clock.monotonic() - time < 300ms
}

type Phase = idle | undecided | working

// Follows one control's pointer, from its press to its end. It holds the control's move back until
// the pointer is known to be working it, and then passes that on to `on.move`. If the browser takes
// over after that, `on.undo` is given what the control was set to at the press.
pub helper stroke<Move: Copy + Owned>(on.move: Move, on.undo: Int) {
  var phase = Phase.idle
  var landing = (0.0, 0.0)
  var stopped_page = false
  var setting_at_press = 0
  pub var held_back: Move? = none

  pub fn press(event: PointerEvent, setting: Int) {
    @phase = if event.touch or event.pen { :undecided } else { :working }
    @landing = (event.client_x, event.client_y)
    @stopped_page = is_page_moving()
    (@setting_at_press, @held_back) = (setting, none)
  }

  // The move takes the place of any that's being held back.
  pub fn offer(take move: Move, needs_no_wait: Bool = false) {
    @held_back = move
    if needs_no_wait or @phase == :working { pass_on() }
  }

  pub fn follow(event: PointerEvent) {
    (sideways, upright) = travel(event)
    if sideways >= least_drag and sideways > upright { begin_working() }
    if @phase == :working { pass_on() }
  }

  // Returns whether the pointer worked the control. Taps and drags both do, and scrolls don't.
  pub fn lift(event: PointerEvent) -> Bool {
    (sideways, upright) = travel(event)
    if not @stopped_page and (upright < least_drag or sideways > upright) { begin_working() }
    was_working = end()
    if was_working { pass_on() }
    was_working
  }

  // The browser has taken the touch over, so it wasn't a drag after all.
  pub fn cancel() {
    if end() { on.undo(@setting_at_press) }
  }

  // Returns whether it had been working the control.
  fn end() -> Bool { replace(edit @phase, :idle) == :working }

  fn pass_on() {
    if @held_back.take() is some(move) { on.move(move) }
  }

  fn travel(event: PointerEvent) -> (F64, F64) {
    ((event.client_x - @landing.0).abs(), (event.client_y - @landing.1).abs())
  }

  fn begin_working() {
    if @phase == :undecided and not @has_second_finger { @phase = :working }
  }
}
