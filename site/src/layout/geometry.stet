// Points and circles. As on a canvas, y grows downward.

pub data Point { x: F64 = 0.0, y: F64 = 0.0 }

pub fn polar(angle: F64, length: F64) -> Point {
  Point { x: length * angle.cos(), y: length * angle.sin() }
}

pub fn Point.plus(self, other: Point) -> Point { Point { x: @x + other.x, y: @y + other.y } }
pub fn Point.minus(self, other: Point) -> Point { Point { x: @x - other.x, y: @y - other.y } }
pub fn Point.times(self, factor: F64) -> Point { Point { x: @x * factor, y: @y * factor } }
pub fn Point.moved(self, right: F64, down: F64) -> Point { Point { x: @x + right, y: @y + down } }
pub fn Point.dot(self, other: Point) -> F64 { @x * other.x + @y * other.y }
pub fn Point.length(self) -> F64 { @dot(self).sqrt() }
pub fn Point.distance(self, other: Point) -> F64 { @minus(other).length() }

pub fn Point.toward(self, other: Point, share: F64) -> Point {
  Point { x: mix(@x, other.x, share), y: mix(@y, other.y, share) }
}

pub fn Point.turned(self, angle: F64) -> Point {
  (cos, sin) = (angle.cos(), angle.sin())
  Point { x: @x * cos - @y * sin, y: @x * sin + @y * cos }
}

pub data Circle { center: Point = Point {}, radius: F64 = 0.0 }

pub fn Circle.toward(self, other: Circle, share: F64) -> Circle {
  Circle { center: @center.toward(other.center, share), radius: mix(@radius, other.radius, share) }
}

// How far a point is outside the circle. It's negative for one that's inside.
pub fn Circle.gap_to(self, point: Point) -> F64 { @center.distance(point) - @radius }

pub fn mix(from: F64, to: F64, share: F64) -> F64 { from + (to - from) * share }

// Goes from 0 to 1 as `share` does, but starts and stops gently.
pub fn eased(share: F64) -> F64 {
  part = share.clamp(0.0, 1.0)
  part * part * (3.0 - 2.0 * part)
}
