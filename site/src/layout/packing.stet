// Packs circles close together, without overlaps.
import math { tau }
import ./geometry { Circle, Point, polar }

const directions = 48

// `centers` is in the order of the radii, and all the circles lie within `radius` of the origin.
pub data Packing { centers: List<Point>, radius: F64 }

// Each circle slides in from whichever direction brings it nearest to the middle of those before
// it. That's tightest if the largest come first.
pub fn pack(radii: [F64]) -> Packing {
  var placed = List<Circle>()
  for number, radius in radii {
    target = balance_point(placed)
    choices = List.filled_by(directions, step => {
      slide_in(placed, radius, target, polar(tau * F64(step) / F64(directions) + F64(number), 1.0))
    })

    placed.push(Circle { center: choices.min_by(it => it.distance(target)) else target, radius })
  }

  middle = enclosing_center(placed)
  Packing {
    centers: placed.map(it => it.center.minus(middle)),
    radius: placed.map(it => reach(it, middle)).max() else 0.0,
  }
}

// Where a circle first touches another, as it comes from far out along `direction` to `target`.
fn slide_in(placed: [Circle], radius: F64, target: Point, direction: Point) -> Point {
  var distance = 0.0
  for other in placed {
    offset = other.center.minus(target)
    along = offset.dot(direction)
    touching = other.radius + radius
    slack = touching * touching - offset.dot(offset) + along * along
    if slack > 0.0 { distance = max(distance, along + slack.sqrt()) }
  }

  target.plus(direction.times(distance))
}

fn balance_point(circles: [Circle]) -> Point {
  var point = Point {}, weight = 0.0
  for circle in circles {
    weight += circle.radius * circle.radius
    point = point.toward(circle.center, circle.radius * circle.radius / weight)
  }

  point
}

fn reach(circle: Circle, from: Point) -> F64 { circle.center.distance(from) + circle.radius }

// Ever smaller steps toward the furthest circle come close to the center of the tightest fit.
fn enclosing_center(circles: [Circle]) -> Point {
  var center = balance_point(circles)
  for step in 4..80 {
    furthest = circles.max_by(it => reach(it, center)) else break
    center = center.toward(furthest.center, 1.0 / F64(step))
  }

  center
}
