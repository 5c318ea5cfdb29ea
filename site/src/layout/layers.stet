// Builds the ball up in layers, in order of joining. Each member adds one crescent of snow, and all
// have the same area. A crescent lies on its branch's side of the ball, so the branches fan out.
//
// The first founder is the core, at the origin, and the finished ball has a radius of 1.
import math { pi, tau }
import ../rules/snowball { Snowball, everyone }
import ./geometry { Point, mix, polar }

const spokes = 144

// The core's area, as a number of members.
const core_area = 1.8

// `middle` is where the member sits, and `reach` is the ball's radius once they've joined. Someone
// who never stuck has no `edge`.
pub data Layer { edge: List<Point> = [], middle: Point = Point {}, reach: F64 = 0.0 }

pub fn layers_of(ball: Snowball) -> List<Layer> {
  core = ball.people.find_where(it => it.is_founder)
  angles = angles_of(ball, core)
  spread = min(pi, 6.0 / F64(angles.count(it => it is not none) + 1).sqrt())

  // Areas add up, so this keeps the square of the ball's radius along each spoke.
  var surface = List.filled(spokes, core_area), layers = List<Layer>()
  for person, angle in angles {
    var layer = if angle is some(it) { add_crescent(edit surface, it, spread) } else { Layer {} }
    if person == core {
      layer.edge = List.filled_by(spokes, it => on_spoke(it, core_area))
    }

    layer.reach = (surface.max() else core_area).sqrt()
    layers.push(layer)
  }

  scale = 1.0 / (layers.last()?.reach else 1.0)
  layers.map(it => Layer {
    edge: it.edge.map(point => point.times(scale)),
    middle: it.middle.times(scale),
    reach: it.reach * scale,
  })
}

pub fn head_radius(people: Size) -> F64 { min(0.075, 0.27 / F64(people).sqrt()) }

fn spoke_angle(spoke: Int) -> F64 { tau * F64(spoke) / F64(spokes) }

fn on_spoke(spoke: Int, square: F64) -> Point { polar(spoke_angle(spoke), square.sqrt()) }

// The crescent is thickest at `angle`, and thins to nothing at `spread` to each side.
fn add_crescent(edit surface: List<F64>, angle: F64, spread: F64) -> Layer {
  nearest = (angle / spoke_angle(1)).round().to_int_clamped(-spokes, spokes)
  span = (spread / spoke_angle(1)).round().to_int_clamped(2, spokes / 2)

  var inner = List<Point>(), outer = List<Point>()
  for offset in -span..=span {
    spoke = (nearest + offset).floor_mod(spokes)
    inner.push(on_spoke(spoke, surface[spoke]))
    surface[spoke] += (1.0 + (pi * F64(offset) / F64(span)).cos()) * F64(spokes) / F64(2 * span)
    outer.push(on_spoke(spoke, surface[spoke]))
  }

  middle = polar(angle, mix(inner[span].length(), outer[span].length(), 0.5))
  Layer { edge: outer + inner.reversed(), middle }
}

// Gives everyone but the core an equal share of the way round. Those whose first route passes
// through a person take the shares on either side of theirs.
fn angles_of(ball: Snowball, core: Size?) -> List<F64?> {
  order = order_round(ball).filter(it => it != core)
  var angles = List<F64?>.filled(ball.people.size, none)
  for place, person in order {
    angles[person] = tau * (F64(place) + 0.5) / F64(order.size) - pi / 2.0
  }

  angles
}

fn order_round(ball: Snowball) -> List<Size> {
  var sponsored = List.filled(ball.people.size, List<Size>())
  for person, sponsor in ball.first_routes.sponsors {
    if sponsor is some(it) { sponsored[it].push(person) }
  }

  everyone(ball.people.size)
    .filter(it => ball.people[it].is_founder)
    .flat_map(it => family(sponsored, it))
}

fn family(sponsored: [List<Size>], person: Size) -> List<Size> {
  var families = sponsored[person].map(it => family(sponsored, it))
  families.insert(families.size / 2, [person])
  families.flat_map(it => it)
}
