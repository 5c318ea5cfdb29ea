// The shapes and colors that the rest of the painting is made from.
import browser
import math { tau }
import ../layout/geometry { Circle, Point }

pub type Pen = CanvasRenderingContext2D

pub const ink = "#1d2447"
pub const snow = "#f8faff"

pub fn font(size: F64, weight: Int = 600) -> Text {
  "{weight} {size}px ui-rounded, Segoe UI, Roboto, Arial, sans-serif"
}

pub fn trace_circle(pen: Pen, circle: Circle) {
  pen.begin_path()
  pen.arc(circle.center.x, circle.center.y, circle.radius, 0, tau)
}

pub fn fill_circle(pen: Pen, center: Point, radius: F64, color: Str) {
  trace_circle(pen, Circle { center, radius })
  fill(pen, color)
}

pub fn trace_line(pen: Pen, points: [Point]) {
  pen.begin_path()
  for point in points { pen.line_to(point.x, point.y) }
}

pub fn fill(pen: Pen, color: Str) {
  pen.fill_style = color
  pen.fill()
}

pub fn stroke(pen: Pen, color: Str, width: F64) {
  pen.stroke_style = color
  pen.line_width = width
  pen.stroke()
}

pub fn write(pen: Pen, text: Str, at: Point, color: Str) {
  pen.fill_style = color
  pen.fill_text(text, at.x, at.y)
}

// Paints with this opacity, or not at all if that wouldn't be seen, and leaves the pen as it was.
pub fn faded(pen: Pen, opacity: F64, paint: fn()) {
  if opacity < 0.01 { return }
  pen.save()
  pen.global_alpha = pen.global_alpha * min(opacity, 1.0)
  paint()
  pen.restore()
}

// A number from 0 to 1 that looks random, but is the same in every frame.
pub fn scatter(seed: Int, salt: Int = 0) -> F64 {
  ((F64(seed) * 12.9898 + F64(salt) * 78.233).sin() * 43758.5453).floor_mod(1.0)
}
