// Where each person belongs in the picture.
import ./geometry { Circle, Point }
import ./layers { head_radius }
import ./scene { Scene }
import ./stage { Stage, stride }

// A standing singer's head is this far above the ground, in pixels.
pub const standing_height = 30.0

// A `seat` is in the ball's own coordinates, and the others are in pixels.
pub type Place = seat(Circle) | standing(Point)

pub fn places_of(scene: Scene, stage: Stage) -> List<Place> {
  var places = seats_of(scene).map(it => Place.seat(it))
  spots = spots_on_hill(scene, stage)
  for person in scene.joined..places.size { places[person] = :standing(spots[person]) }

  loose = scene.ball.those(:loose, scene.joined)
  for number, person in loose {
    places[person] =
      :standing(spots[person].toward(spot_aside(stage, number, loose.size), stage.rest()))
  }

  places
}

fn seats_of(scene: Scene) -> List<Circle> {
  if scene.lumps is some(packed) { return packed.cells.map(it => it.head()) }

  scene.layers.map(it => Circle { center: it.middle, radius: head_radius(scene.layers.size) })
}

// Everyone waits at the date on which they joined, side by side with any who share it.
fn spots_on_hill(scene: Scene, stage: Stage) -> List<Point> {
  var spots = List<Point>()
  for number, stop in scene.stops {
    party = stop.joined - spots.size
    gap = min(22.0, stride * 0.8 / F64(party))
    for member in 0..party {
      x = stage.stop_at(number).x + (F64(member) - F64(party - 1) / 2.0) * gap
      spots.push(stage.ground_at(x).moved(0.0, -standing_height))
    }
  }

  spots
}

// Those who never stuck are left behind on the hill, and come to watch when the ball is opened.
fn spot_aside(stage: Stage, number: Size, count: Size) -> Point {
  gap = min(44.0, stage.width * 0.18 / F64(count))
  x = stage.width * 0.95 - gap * F64(count - 1 - number)
  stage.ground_at(x).moved(0.0, -standing_height)
}
