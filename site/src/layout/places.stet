// Where each person belongs in the picture.
import ./geometry { Circle, Point }
import ./scene { Scene }
import ./stage { Stage, stride }

// A standing singer's head is this far above the ground, in pixels.
pub const standing_height = 30.0

// A `seat` is in the ball's own coordinates, and the others are in pixels.
pub type Place = seat(Circle) | standing(Point)

pub fn places_of(scene: Scene, stage: Stage) -> List<Place> {
  head_radius = min(0.075, 0.26 / F64(scene.layers.size).sqrt())
  var places = scene.layers.map(it => Place.seat(Circle { center: it.middle, radius: head_radius }))
  for person, spot in spots_on_hill(scene, stage) {
    if person >= scene.joined or scene.ball.fates[person] == :loose {
      places[person] = :standing(spot)
    }
  }

  places
}

// Everyone waits at the date on which they joined, side by side with any who share it.
fn spots_on_hill(scene: Scene, stage: Stage) -> List<Point> {
  var spots = List<Point>()
  for number, stop in scene.stops {
    party = stop.joined - spots.size
    gap = min(22.0, stride * 0.8 / F64(party))
    for member in 0..party {
      x = stage.stop_at(number).x + (F64(member) - F64(party - 1) / 2.0) * gap
      spots.push(stage.ground_at(x).moved(0.0, -standing_height))
    }
  }

  spots
}
