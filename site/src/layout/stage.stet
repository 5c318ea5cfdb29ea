// Where the hill and the ball are on the canvas, in CSS pixels.
import extra/gestures
import extra/zoomable/zoom { Extent, Zoom, drawn_at }
import ./geometry { Circle, Point, eased, mix }

const steepness = 0.19

// The depth of the level ground in front of the open ball.
pub const foreground = 84.0

// The ball rolls this far from one date to the next.
pub const stride = 62.0

pub const most_zoom = 16.0

// `travel` counts the stops that the ball has rolled past. `reach` is its radius, as a share of
// the finished ball's, and `turn` is the angle through which it has rolled. `opening` goes from 0
// on the hill to 1 when the ball lies open on level ground.
pub data Stage {
  width: F64,
  height: F64,
  travel: F64 = 0.0,
  reach: F64 = 1.0,
  turn: F64 = 0.0,
  opening: F64 = 0.0,
  zoom: Zoom = Zoom.new(),
}

// The ball first comes to rest in the middle, and is then cut.
pub fn Stage.rest(self) -> F64 { eased(@opening * 2.0) }
pub fn Stage.cut(self) -> F64 { eased(@opening * 1.8 - 0.8) }

pub fn Stage.slope(self) -> F64 { steepness * (1.0 - @rest()) }

// The camera follows the ball, so it always touches the hill here.
fn Stage.foot(self) -> Point {
  on_hill = Point { x: @width * 0.36, y: @height * 0.77 }
  on_hill.toward(Point { x: @width / 2.0, y: @height - foreground }, @rest())
}

pub fn Stage.ground_at(self, x: F64) -> Point {
  Point { x, y: @foot().y + (x - @foot().x) * @slope() }
}

// The radius of the finished ball's layers.
pub fn Stage.scale(self) -> F64 {
  mix(min(@width, @height) * 0.3, min(@width, @height - foreground) * 0.465, @rest())
}

// The ball, with its crust of plain snow.
pub fn Stage.ball(self) -> Circle {
  radius = (@reach + 0.05) * @scale()
  Circle { center: @foot().moved(0.0, -radius * 0.98), radius }
}

// Where a point of the ball is drawn.
pub fn Stage.place(self, point: Point) -> Point {
  @ball().center.plus(point.turned(@turn).times(@scale()))
}

// The front of the ball touches a stop's place on the hill just as that date comes.
pub fn Stage.stop_at(self, stop: Size) -> Point {
  @ground_at(@foot().x + @ball().radius * 0.4 + 22.0 + (F64(stop) - @travel) * stride)
}

pub fn Stage.shows(self, circle: Circle) -> Bool {
  -circle.radius < circle.center.x < @width + circle.radius
    and -circle.radius < circle.center.y < @height + circle.radius
}

// Where something is on the screen, once the visitor's zoom has been applied to the whole picture.
pub fn Stage.magnified(self, circle: Circle) -> Circle {
  x = drawn_at(circle.center.x / @width, @zoom.x, @zoom.scale, Extent(@width, @width))
  y = drawn_at(circle.center.y / @height, @zoom.y, @zoom.scale, Extent(@height, @height))
  Circle { center: Point { x, y }, radius: circle.radius * @zoom.scale }
}

pub fn Stage.corner(self) -> Point { @magnified(Circle {}).center }

pub fn Stage.unmagnified(self, point: Point) -> Point {
  point.minus(@corner()).times(1.0 / @zoom.scale)
}

pub fn Stage.follow(edit self, gesture: gestures.Motion) {
  @zoom.follow(gesture, Extent(@width, @width), Extent(@height, @height), most_zoom)
}

// Returns false for a plain turn of the wheel, which is left to scroll the page.
pub fn Stage.turn_wheel(edit self, event: PointerEvent) -> Bool {
  if not event.ctrl and not event.meta { return false }
  @follow(gestures.wheel(event))
  true
}
