// A finger that lands on a control may be about to scroll or pinch. So it works the control only
// once it has gone some way sideways, or has lifted. A mouse works it at once.
import browser

// The first finger of a pinch may slide nearly this many pixels before the second lands.
const least_drag = 20.0

var has_second_finger = false

// This has to hear every press on the page, since a pinch needn't keep to one control.
pub fn count_fingers(event: PointerEvent) {
  press = browser.event_of(event.handle)?.as<browser.PointerEvent>() else return
  @has_second_finger = not press.is_primary
}

var last_scrolled: MonotonicTime? = none

task notice_scrolls {
  loop {
    await Window.wait_for(["scroll"])
    @last_scrolled = Clock.monotonic()
  }
}

task notice_ends_of_scrolls {
  loop {
    await Window.wait_for(["scrollend"])
    @last_scrolled = none
  }
}

// Not every browser says when a scroll has ended.
fn is_page_moving() -> Bool {
  @last_scrolled is some(time) and Clock.monotonic() - time < 300ms
}

type Phase = idle | undecided | working

// Follows one control's pointer, from its press to its end.
pub helper stroke() {
  var phase = Phase.idle
  var landing = (0.0, 0.0)
  var stopped_page = false

  pub live works_control = @phase == :working

  pub fn press(event: PointerEvent) {
    @phase = if event.touch or event.pen { :undecided } else { :working }
    @landing = (event.client_x, event.client_y)
    @stopped_page = is_page_moving()
  }

  pub fn move(event: PointerEvent) {
    (sideways, upright) = travel(event)
    if sideways >= least_drag and sideways > upright { begin_working() }
  }

  // Returns whether it was a tap or a drag.
  pub fn lift(event: PointerEvent) -> Bool {
    (sideways, upright) = travel(event)
    if not @stopped_page and (upright < least_drag or sideways > upright) { begin_working() }
    end()
  }

  // Returns whether it had been working the control.
  pub fn end() -> Bool { replace(edit @phase, :idle) == :working }

  fn travel(event: PointerEvent) -> (F64, F64) {
    ((event.client_x - @landing.0).abs(), (event.client_y - @landing.1).abs())
  }

  fn begin_working() {
    if @phase == :undecided and not @has_second_finger { @phase = :working }
  }
}
