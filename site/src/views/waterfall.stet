// The scrolling picture of the band. Frequency runs across it, and the newest moment is at the top.
import browser
import ../receiver/shading
import ../receiver/tuning { Tuning, Width }
import ../state/night { history_size }
import ../state/radio

// A wider picture is stretched, so that it stays quick to repaint while it's dragged.
const most_columns = 1400

pub view Waterfall(is_strip: Bool = false) {
  <canvas
    class="waterfall"
    height={history_size}
    role="img"
    aria-label="The signals {if is_strip { "at the needle" } else { "of the last few seconds" }}"
    on.mount={await keep_painted(element, is_strip)}
  ></canvas>
}

fn keep_painted(canvas: HTMLCanvasElement, is_strip: Bool) {
  pen = canvas.get_context("2d") else return
  var painted_dial: Tuning? = none, painted_rows = 0
  loop {
    dial = if is_strip and radio.dial.strip() is some(strip) { strip } else { radio.dial }
    screen_pixels = F64(canvas.client_width) * window.device_pixel_ratio
    width = Width(screen_pixels.to_int_clamped(1, most_columns))
    is_stale = painted_dial != dial or canvas.width != width
    if canvas.width != width { canvas.width = width }
    fresh = if is_stale {
      night.history.size
    } else {
      min(night.rows_made - painted_rows, history_size)
    }

    if fresh > 0 {
      pen.draw_image(canvas, 0, fresh)
      paint_newest(pen, dial, fresh, width)
    }

    (painted_dial, painted_rows) = (dial, night.rows_made)
    _ = await Window.next_frame()
  }
}

fn paint_newest(pen: CanvasRenderingContext2D, dial: Tuning, count: Int, width: Width) {
  var shades = List<u8>()
  for air in reverse night.history[night.history.size - count..] {
    shades.extend(shading.row(air, dial, width))
  }

  pen.put_image_data(ImageData(Uint8ClampedArray(shading.colored(shades)), width), 0, 0)
}
