// Where each person belongs in the picture.
import ./geometry { Circle, Point }
import ./layers { head_radius }
import ./scene { Scene }
import ./stage { Stage, foreground, stride }

// A standing singer's head is this far above the ground, in pixels.
pub const standing_height = 30.0

// The radius of a head that's outside the ball, in pixels.
pub const free_head_radius = 10.0

// The width that a standing singer takes up, with a little to spare.
const standing_room = 22.0

// A `seat` is in the ball's own coordinates, and the others are in pixels. Someone who's
// `crowded_out` would be standing, if there were room for their face.
pub type Place =
  | seat(Circle)
  | standing(Point)
  | crowded_out(Point)
  | aloft(Point)
  | puddle(Point)
  | held(Point)

pub fn places_of(scene: Scene, stage: Stage, spotlit: Size?) -> List<Place> {
  var places = seats_of(scene).map(it => Place.seat(it))
  spots = spots_on_hill(scene, stage)
  for person in scene.census.joined..places.size { places[person] = :standing(spots[person]) }

  loose = scene.those(:loose)
  for number, person in loose {
    places[person] =
      :standing(spots[person].toward(spot_aside(stage, number, loose.size), stage.rest()))
  }

  thin_out(edit places, spotlit)

  lifted = scene.census.joined_among(scene.ball.lifted)
  for number, person in lifted {
    places[person] = :aloft(spot_aloft(stage, number, lifted.size))
  }

  // Nobody melts until the ball is open, and they can be seen to.
  if scene.mode == :sliced and stage.opening < 1.0 { return places }

  melted = scene.those(:melted)
  for number, person in melted {
    on_hill = spots[person].moved(0.0, standing_height - 8.0)
    places[person] =
      :puddle(on_hill.toward(spot_in_puddle(stage, number, melted.size), stage.rest()))
  }

  places
}

// People stand from left to right, and this leaves out each who'd cover the face before theirs.
// Someone in the spotlight takes that neighbor's spot instead, so that anyone can be found.
fn thin_out(edit places: List<Place>, spotlit: Size?) {
  var last: (Size, Point)? = none
  for person in 0..places.size {
    :standing(spot) = places[person] else continue
    if last is some((neighbor, taken)) and spot.distance(taken) < 2.0 * free_head_radius {
      (kept, left_out) = if person == spotlit { (person, neighbor) } else { (neighbor, person) }
      places[kept] = :standing(taken)
      places[left_out] = :crowded_out(spot)
      last = (kept, taken)
    } else {
      last = (person, spot)
    }
  }
}

fn seats_of(scene: Scene) -> List<Circle> {
  if scene.lumps is some(packed) { return packed.cells.map(it => it.head()) }

  scene.layers.map(it => Circle { center: it.middle, radius: head_radius(scene.layers.size) })
}

// Everyone waits at the date on which they joined, side by side with any who share it.
fn spots_on_hill(scene: Scene, stage: Stage) -> List<Point> {
  var spots = List<Point>()
  for number, stop in scene.stops {
    party = stop.joined - spots.size

    // Each date has room for three faces.
    gap = min(standing_room, stride * 2.0 / 3.0 / F64(max(party - 1, 1)))
    for member in 0..party {
      x = stage.stop_at(number).x + (F64(member) - F64(party - 1) / 2.0) * gap
      spots.push(stage.ground_at(x).moved(0.0, -standing_height))
    }
  }

  spots
}

// Those who never stuck are left behind on the hill, and come to watch when the ball is opened.
// Any for whom the row has no room share its last spot.
fn spot_aside(stage: Stage, number: Size, count: Size) -> Point {
  room = stage.width * 0.18
  spots = (room / standing_room).floor().to_int_clamped(1, count)
  gap = min(44.0, room / F64(spots))
  x = stage.width * 0.95 - gap * F64(max(spots - 1 - number, 0))
  stage.ground_at(x).moved(0.0, -standing_height)
}

fn spot_aloft(stage: Stage, number: Size, count: Size) -> Point {
  gap = min(46.0, stage.width * 0.25 / F64(count))
  top = (stage.width * 0.22).clamp(76.0, 160.0)
  Point { x: stage.width * 0.92 - gap * F64(number), y: top - 14.0 * F64(number % 2) }
}

const drop_spacing = 44.0

// Whether the drops are too close together for their names to be told apart.
pub fn is_puddle_crowded(stage: Stage, count: Size) -> Bool {
  puddle_width(stage, count) * F64(puddle_rows(stage, count)) < F64(count) * drop_spacing
}

fn puddle_rows(stage: Stage, count: Size) -> Int {
  (F64(count) * drop_spacing / (stage.width * 0.8)).ceil().to_int_clamped(1, 2)
}

pub fn puddle_width(stage: Stage, count: Size) -> F64 {
  min(F64(count.ceil_div(puddle_rows(stage, count))) * drop_spacing, stage.width * 0.8)
}

pub fn puddle_center(stage: Stage) -> Point {
  Point { x: stage.width / 2.0, y: stage.height - foreground * 0.46 }
}

pub fn spot_in_puddle(stage: Stage, number: Size, count: Size) -> Point {
  rows = puddle_rows(stage, count)
  across = ((F64(number) + 0.5) / F64(count) - 0.5) * puddle_width(stage, count)
  puddle_center(stage).moved(across, (F64(number % rows) - F64(rows - 1) / 2.0) * 35.0 - 5.0)
}
