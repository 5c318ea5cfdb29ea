// The canvas, and the loop that paints it.
import browser
import ../paint/names
import ../paint/picture
import ../state/explorer
import ../state/handling
import ../state/selection
import ../state/timeline

// A frame this long brings everything to rest at once.
const settling_seconds = 60.0

fn animate(canvas: HTMLCanvasElement) {
  pen = canvas.get_context("2d") else return
  var last_frame = await Window.next_frame()
  loop {
    now = await Window.next_frame()
    if canvas.get_bounding_client_rect().bottom < 0.0 { continue }

    is_still = timeline.prefers_stillness()
    elapsed = if is_still { settling_seconds } else { (now - last_frame) / 1000.0 }
    last_frame = now

    (width, height) = fit(canvas, pen)
    handling.advance(width, height, elapsed)
    handling.show_names(names.place(pen, explorer.scene, handling.moving, selection.spotlit))
    picture.paint(
      pen,
      explorer.scene,
      handling.moving,
      selection.spotlit,
      if is_still { 0.0 } else { now / 1000.0 },
    )
  }
}

// Gives the canvas a pixel for each of the screen's, and returns its size in CSS pixels.
fn fit(canvas: HTMLCanvasElement, pen: CanvasRenderingContext2D) -> (F64, F64) {
  ratio = window.device_pixel_ratio
  (width, height) = (F64(max(canvas.client_width, 200)), F64(max(canvas.client_height, 200)))
  (across, down) = ((width * ratio).to_int_clamped(), (height * ratio).to_int_clamped())
  if canvas.width != across { canvas.width = across }
  if canvas.height != down { canvas.height = down }
  pen.set_transform(ratio, 0, 0, ratio, 0, 0)
  (width, height)
}

pub view Hillside() {
  <canvas
    role="img"
    aria-label="A snowball of {explorer.packed.size.with_noun("member", "members")}"
    aria-description={explorer.scene.loose_caption()}
    class.over-someone={selection.hovered is not none}
    class.zoomed={handling.magnification > 1.0}
    class.holding={handling.moving.grip is not none}
    on.mount={await animate(element)}
    on.pointerdown={handling.press(event)}
    on.pointermove={handling.move(event)}
    on.pointerup={handling.release(event)}
    on.pointercancel={handling.cancel(event)}
    on.wheel={handling.turn_wheel(event)}
    on.pointerleave={selection.hover(none)}
    // A finger on someone drags them, and one anywhere else scrolls the page.
    on.touchstart={if handling.pressed is not none { event.prevent_default() }}
  ></canvas>
}
