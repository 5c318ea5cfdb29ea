// Where each person belongs in the picture.
import ./geometry { Circle, Point }
import ./layers { head_radius }
import ./scene { Scene }
import ./stage { Stage, foreground, stride }

// A standing singer's head is this far above the ground, in pixels.
pub const standing_height = 30.0

// A `seat` is in the ball's own coordinates, and the others are in pixels.
pub type Place = seat(Circle) | standing(Point) | aloft(Point) | puddle(Point) | held(Point)

pub fn places_of(scene: Scene, stage: Stage) -> List<Place> {
  var places = seats_of(scene).map(it => Place.seat(it))
  spots = spots_on_hill(scene, stage)
  for person in scene.joined..places.size { places[person] = :standing(spots[person]) }

  loose = scene.ball.those(:loose, scene.joined)
  for number, person in loose {
    places[person] =
      :standing(spots[person].toward(spot_aside(stage, number, loose.size), stage.rest()))
  }

  lifted = scene.ball.lifted.filter(it => it < scene.joined)
  for number, person in lifted {
    places[person] = :aloft(spot_aloft(stage, number, lifted.size))
  }

  // Nobody melts until the ball is open, and they can be seen to.
  if scene.mode == :sliced and stage.opening < 1.0 { return places }

  melted = scene.ball.those(:melted, scene.joined)
  for number, person in melted {
    on_hill = spots[person].moved(0.0, standing_height - 8.0)
    places[person] =
      :puddle(on_hill.toward(spot_in_puddle(stage, number, melted.size), stage.rest()))
  }

  places
}

fn seats_of(scene: Scene) -> List<Circle> {
  if scene.lumps is some(packed) { return packed.cells.map(it => it.head()) }

  scene.layers.map(it => Circle { center: it.middle, radius: head_radius(scene.layers.size) })
}

// Everyone waits at the date on which they joined, side by side with any who share it.
fn spots_on_hill(scene: Scene, stage: Stage) -> List<Point> {
  var spots = List<Point>()
  for number, stop in scene.stops {
    party = stop.joined - spots.size
    gap = min(22.0, stride * 0.8 / F64(party))
    for member in 0..party {
      x = stage.stop_at(number).x + (F64(member) - F64(party - 1) / 2.0) * gap
      spots.push(stage.ground_at(x).moved(0.0, -standing_height))
    }
  }

  spots
}

// Those who never stuck are left behind on the hill, and come to watch when the ball is opened.
fn spot_aside(stage: Stage, number: Size, count: Size) -> Point {
  gap = min(44.0, stage.width * 0.18 / F64(count))
  x = stage.width * 0.95 - gap * F64(count - 1 - number)
  stage.ground_at(x).moved(0.0, -standing_height)
}

fn spot_aloft(stage: Stage, number: Size, count: Size) -> Point {
  gap = min(46.0, stage.width * 0.25 / F64(count))
  top = (stage.width * 0.22).clamp(76.0, 160.0)
  Point { x: stage.width * 0.92 - gap * F64(number), y: top - 14.0 * F64(number % 2) }
}

const drop_spacing = 44.0

// Whether the drops are too close together for their names to be told apart.
pub fn is_puddle_crowded(stage: Stage, count: Size) -> Bool {
  puddle_width(stage, count) * F64(puddle_rows(stage, count)) < F64(count) * drop_spacing
}

fn puddle_rows(stage: Stage, count: Size) -> Int {
  (F64(count) * drop_spacing / (stage.width * 0.8)).ceil().to_int_clamped(1, 2)
}

pub fn puddle_width(stage: Stage, count: Size) -> F64 {
  min(F64(count.ceil_div(puddle_rows(stage, count))) * drop_spacing, stage.width * 0.8)
}

pub fn puddle_center(stage: Stage) -> Point {
  Point { x: stage.width / 2.0, y: stage.height - foreground * 0.46 }
}

pub fn spot_in_puddle(stage: Stage, number: Size, count: Size) -> Point {
  rows = puddle_rows(stage, count)
  across = ((F64(number) + 0.5) / F64(count) - 0.5) * puddle_width(stage, count)
  puddle_center(stage).moved(across, (F64(number % rows) - F64(rows - 1) / 2.0) * 35.0 - 5.0)
}
