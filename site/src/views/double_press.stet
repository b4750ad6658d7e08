// A button that scrolls the page leaves something else under the pointer. So its spot is covered
// for a moment, and the second half of a double press lands on the cover.
var covered_spot: (F64, F64)? = none
var is_pressed = false

pub action cover_spot(click: PointerEvent) {
  restart if running

  // A key's click has no spot.
  if click.click_count == 0 { return }
  (@covered_spot, @is_pressed) = ((click.client_x, click.client_y), false)
  await sleep(500ms)
  await until not @is_pressed
  @covered_spot = none
}

pub view Cover() {
  (x, y) = @covered_spot else return

  // Hearing its moves keeps a press here to its end, even if it strays.
  <div
    class="cover"
    style.left="{x}px"
    style.top="{y}px"
    on.pointerdown={@is_pressed = true}
    on.pointermove={}
    on.pointerup={@is_pressed = false}
    on.pointercancel={@is_pressed = false}
    on.mousedown.prevent={}
    on.touchstart.prevent={}
  ></div>
}
