// The members, as small singers in woolly hats. Each is drawn round a head of radius 1 at the
// origin. Someone who has left has a dark square in place of a face.
import browser
import math { pi, tau }
import ../layout/geometry { Circle, Point }
import ../layout/places { standing_height }
import ./colors { Tint }
import ./strokes { Pen, fill, fill_circle, ink, stroke, trace_line }

const gold = "#f7b928"

pub fn paint_head(pen: Pen, tint: Tint, is_founder: Bool, has_left: Bool, is_tiny: Bool = false) {
  if is_tiny {
    return paint_bead(pen, if is_founder { gold } else { tint.color(0.6) }, has_left)
  }

  if has_left {
    pen.begin_path()
    pen.rect(-0.95, -0.35, 1.9, 1.35)
    fill_dark(pen)
  } else {
    fill_circle(pen, Point {}, 1.0, "white")
    stroke(pen, tint.color(0.52), 0.13)
    paint_face(pen)
  }

  if is_founder { paint_crown(pen) } else { paint_hat(pen, tint) }
}

// A head that's too small for a face is just a bead of its color. A leaver's is still a dark
// square, with their color along its top.
fn paint_bead(pen: Pen, color: Str, has_left: Bool) {
  if not has_left { return fill_circle(pen, Point {}, 1.0, color) }

  pen.fill_style = ink
  pen.fill_rect(-1, -1, 2, 2)
  pen.fill_style = color
  pen.fill_rect(-1, -1, 2, 0.6)
}

// Its pale edge shows against the night.
fn fill_dark(pen: Pen) {
  fill(pen, ink)
  stroke(pen, "white", 0.13)
}

fn paint_face(pen: Pen) {
  for x in [-0.38, 0.38] { fill_circle(pen, Point { x, y: 0.12 }, 0.11, ink) }
  pen.begin_path()
  pen.ellipse(0, 0.52, 0.15, 0.2, 0, 0, tau)
  fill(pen, ink)
}

fn paint_hat(pen: Pen, tint: Tint) {
  fill_circle(pen, Point { y: -1.1 }, 0.27, tint.color(0.55))
  pen.begin_path()
  pen.arc(0, 0, 1.06, pi + 0.15, tau - 0.15)
  fill(pen, tint.on_hat())
}

fn paint_crown(pen: Pen) {
  corners = [
    (-0.9, -0.3), (-1.05, -1.3), (-0.45, -0.9), (0.0, -1.55), (0.45, -0.9), (1.05, -1.3),
    (0.9, -0.3),
  ]
  trace_corners(pen, corners)
  pen.close_path()
  fill(pen, gold)
  stroke(pen, "#a86f00", 0.09)
}

pub fn paint_coat(pen: Pen, tint: Tint) {
  for x in [-0.3, 0.3] {
    trace_corners(pen, [(x, 2.0), (x, 3.0)])
    stroke(pen, ink, 0.3)
  }

  trace_corners(pen, [(-0.4, 0.8), (0.4, 0.8), (0.9, 2.5), (-0.9, 2.5)])
  fill(pen, tint.color(0.68))
}

pub fn paint_balloon(pen: Pen, tint: Tint, sway: F64) {
  top = Point { x: sway * 0.4, y: -4.6 }
  trace_line(pen, [Point {}, top])
  stroke(pen, "#ffffffaa", 0.1)
  pen.begin_path()
  pen.ellipse(top.x, top.y, 1.4, 1.7, sway * 0.1, 0, tau)
  fill(pen, tint.color(0.72))
  fill_circle(pen, top.moved(-0.5, -0.7), 0.3, "#ffffff88")
}

pub fn paint_drop(pen: Pen, has_left: Bool) {
  trace_line(pen, [Point { y: -1.6 }])
  pen.arc(0, 0, 0.9, -0.55, pi + 0.55)
  pen.close_path()
  if has_left { return fill_dark(pen) }

  fill(pen, "#e4f5ff")
  stroke(pen, "#3f8fd0", 0.12)
  paint_face(pen)
}

fn trace_corners(pen: Pen, corners: [(F64, F64)]) {
  trace_line(pen, corners.map(((x, y)) => Point { x, y }))
}
