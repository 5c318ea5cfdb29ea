// The branching invitations, on the face of the slice.
import browser
import ../layout/geometry { Circle, Point }
import ../layout/motion { Motion }
import ../layout/scene { Scene }
import ../layout/threads { Thread }
import ./colors { tint_of }
import ./strokes { Pen, faded, fill, stroke, trace_line }

const spare_color = "#4a5488"
const late_color = "#d81e3f"

// With someone in the spotlight, only their route and their own invitations stay bright.
pub fn paint(pen: Pen, scene: Scene, motion: Motion, heads: [Circle], spotlit: Size?) {
  route = spotlit.map(it => scene.ball.routes.route(it)) else []
  for thread in scene.threads {
    if not [thread.inviter, thread.invited].all(it => motion.figures[it].is_drawn()) { continue }

    is_bright = spotlit is none
      or spotlit == thread.inviter
      or spotlit == thread.invited
      or (thread.kind == :route and route.has(thread.invited))
    faded(pen, if is_bright { 1.0 } else { 0.2 }, () => {
      paint_thread(pen, scene, thread, heads[thread.inviter], heads[thread.invited])
    })
  }
}

fn paint_thread(pen: Pen, scene: Scene, thread: Thread, from: Circle, to: Circle) {
  control = thread.bend(from.center, to.center)
  pen.begin_path()
  pen.move_to(from.center.x, from.center.y)
  pen.quadratic_curve_to(control.x, control.y, to.center.x, to.center.y)

  weight = min(to.radius / 10.0, 1.5)
  match thread.kind {
    :route => stroke(pen, tint_of(scene.branches[thread.invited]).color(0.54), 2.8 * weight)
    :spare => stroke_arrow(pen, control, to, spare_color, 1.2 * weight, dash: 1.0)
    :late => stroke_arrow(pen, control, to, late_color, 1.8 * weight, dash: 7.0)
  }
}

fn stroke_arrow(pen: Pen, control: Point, to: Circle, color: Str, width: F64, dash: F64) {
  pen.set_line_dash([dash, 3.0 * width])
  stroke(pen, color, width)
  pen.set_line_dash(List<F64>())

  back = control.minus(to.center)
  step = back.times(to.radius / max(back.length(), 1.0))
  tip = to.center.plus(step)
  trace_line(pen, [
    tip,
    tip.plus(step.turned(0.4).times(0.9)),
    tip.plus(step.turned(-0.4).times(0.9)),
  ])
  fill(pen, color)
}
