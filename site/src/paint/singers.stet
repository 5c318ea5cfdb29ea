// The members, as small singers in woolly hats.
import browser
import math { pi, tau }
import ../layout/geometry { Circle, Point }
import ../layout/places { standing_height }
import ./colors { Tint }
import ./strokes { Pen, fill, fill_circle, ink, stroke, trace_line }

const gold = "#f7b928"

// A head is drawn with a radius of 1, and scaled to its size.
pub fn paint_head(pen: Pen, head: Circle, tint: Tint, is_founder: Bool) {
  if head.radius < 5.0 {
    fill_circle(pen, head.center, head.radius, if is_founder { gold } else { tint.color(0.6) })
    return
  }

  pen.save()
  pen.translate(head.center.x, head.center.y)
  pen.scale(head.radius, head.radius)
  fill_circle(pen, Point {}, 1.0, "white")
  stroke(pen, tint.color(0.52), 0.13)
  paint_face(pen)
  if is_founder { paint_crown(pen) } else { paint_hat(pen, tint) }
  pen.restore()
}

fn paint_face(pen: Pen) {
  for x in [-0.38, 0.38] { fill_circle(pen, Point { x, y: 0.12 }, 0.11, ink) }
  pen.begin_path()
  pen.ellipse(0, 0.52, 0.15, 0.2, 0, 0, tau)
  fill(pen, ink)
}

fn paint_hat(pen: Pen, tint: Tint) {
  fill_circle(pen, Point { y: -1.1 }, 0.27, tint.color(0.55))
  pen.begin_path()
  pen.arc(0, 0, 1.06, pi + 0.15, tau - 0.15)
  fill(pen, tint.color(0.62))
}

fn paint_crown(pen: Pen) {
  corners = [
    (-0.9, -0.3), (-1.05, -1.3), (-0.45, -0.9), (0.0, -1.55), (0.45, -0.9), (1.05, -1.3),
    (0.9, -0.3),
  ]
  trace_line(pen, corners.map(((x, y)) => Point { x, y }))
  pen.close_path()
  fill(pen, gold)
  stroke(pen, "#a86f00", 0.09)
}

pub fn paint_coat(pen: Pen, head: Point, tint: Tint) {
  for x in [-3.0, 3.0] {
    trace_line(pen, [head.moved(x, 20.0), head.moved(x, standing_height)])
    stroke(pen, ink, 3.0)
  }

  trace_line(pen, [
    head.moved(-4.0, 8.0), head.moved(4.0, 8.0), head.moved(9.0, 25.0), head.moved(-9.0, 25.0),
  ])
  fill(pen, tint.color(0.68))
}

pub fn paint_balloon(pen: Pen, head: Point, tint: Tint, sway: F64) {
  top = head.moved(sway * 4.0, -46.0)
  trace_line(pen, [head, top])
  stroke(pen, "#ffffffaa", 1.0)
  pen.begin_path()
  pen.ellipse(top.x, top.y, 14, 17, sway * 0.1, 0, tau)
  fill(pen, tint.color(0.72))
  fill_circle(pen, top.moved(-5.0, -7.0), 3.0, "#ffffff88")
}

pub fn paint_drop(pen: Pen, head: Circle) {
  pen.translate(head.center.x, head.center.y)
  pen.scale(head.radius * 0.9, head.radius * 0.9)
  trace_line(pen, [Point { y: -1.8 }])
  pen.arc(0, 0, 1, -0.55, pi + 0.55)
  pen.close_path()
  fill(pen, "#e4f5ff")
  stroke(pen, "#3f8fd0", 0.13)
  paint_face(pen)
}
