// The canvas, and the loop that paints it.
import browser
import ../layout/motion { Motion }
import ../paint/picture
import ../state/explorer
import ../state/timeline

// A frame this long brings everything to rest at once.
const settling_seconds = 60.0

var motion = Motion {}

fn animate(canvas: HTMLCanvasElement) {
  pen = canvas.get_context("2d") else return
  var last_frame = await Window.next_frame()
  loop {
    now = await Window.next_frame()
    is_still = timeline.prefers_stillness()
    fit(canvas, pen)
    @motion.advance(
      explorer.scene,
      timeline.travel,
      if is_still { settling_seconds } else { (now - last_frame) / 1000.0 },
    )
    picture.paint(pen, explorer.scene, @motion, if is_still { 0.0 } else { now / 1000.0 })
    last_frame = now
  }
}

// Gives the canvas a pixel for each of the screen's, and lets the pen work in CSS pixels.
fn fit(canvas: HTMLCanvasElement, pen: CanvasRenderingContext2D) {
  ratio = window.device_pixel_ratio
  @motion.stage.width = F64(max(canvas.client_width, 1))
  @motion.stage.height = F64(max(canvas.client_height, 1))
  width = (@motion.stage.width * ratio).to_int_clamped()
  height = (@motion.stage.height * ratio).to_int_clamped()
  if canvas.width != width { canvas.width = width }
  if canvas.height != height { canvas.height = height }
  pen.set_transform(ratio, 0, 0, ratio, 0, 0)
}

pub view Hillside() {
  <canvas
    role="img"
    aria-label="A snowball of {explorer.packed.size.with_noun("member", "members")}"
    on.mount={await animate(element)}
  ></canvas>
}
