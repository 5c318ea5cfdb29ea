// Rearranges the ball into nested lumps. Each holds its owner and all who'd melt without them.
import math { pi }
import ../rules/snowball { Snowball }
import ./geometry { Circle, Point }
import ./packing { Packing, pack }

// These are in units of one member's room.
const owner_room = 1.2
const margin = 0.14

// `room` is for the person's own head. Someone on whom nobody depends has a `lump` of no size.
pub data Cell { room: Circle = Circle {}, lump: Circle = Circle {} }

// A head sits high in its room, which leaves space for a name below it.
pub fn Cell.head(self) -> Circle {
  radius = min(@room.radius * 0.57, 0.1)
  Circle { center: @room.center.moved(0.0, -radius * 0.3), radius }
}

// `cells` has an item for each person, and `reach` is the radius of the whole ball.
pub data Lumps { cells: List<Cell>, reach: F64 }

pub fn lumps_of(ball: Snowball, joined: Size) -> Lumps {
  // This has each holder before those whom they hold, and large lumps before small ones.
  order = ball.those(:packed, joined).sorted_by(it => -ball.dependence.lump_size(it, joined))
  var held = List.filled(ball.people.size, List<Size>()), outermost = List<Size>()
  for person in order {
    if ball.dependence.holders[person] is some(holder) {
      held[holder].push(person)
    } else {
      outermost.push(person)
    }
  }

  packings = pack_from_inside(order, held)
  whole = pack(outermost.map(it => packings[it].radius))

  // The ball's area keeps in step with the number of members, as it does in the slice.
  reach = (F64(order.size) / F64(max(ball.fates.count(it => it != :loose), 1))).sqrt()
  scale = reach / max(whole.radius, 2.0)

  var centers = List.filled(ball.people.size, Point {})
  var cells = List.filled(ball.people.size, Cell {})
  for number, person in outermost { centers[person] = whole.centers[number] }
  for owner in order {
    for number, person in held[owner] {
      centers[person] = centers[owner].plus(packings[owner].centers[number])
    }

    cells[owner] = cell_at(centers[owner], packings[owner], scale)
  }

  Lumps { cells, reach }
}

fn pack_from_inside(order: [Size], held: [List<Size>]) -> List<Packing> {
  var packings = List.filled(held.size, Packing { centers: [Point {}], radius: 1.0 })
  for owner in reverse order {
    if not held[owner].is_empty() {
      packings[owner] = pack_lump(held[owner].map(it => packings[it].radius))
    }
  }

  packings
}

// The owner goes in last, and the lump is turned to bring them to its top.
fn pack_lump(radii: List<F64>) -> Packing {
  packed = pack(radii + [owner_room])
  owner = packed.centers[radii.size]
  turn = -pi / 2.0 - owner.y.atan2(owner.x)
  var centers = packed.centers.map(it => it.turned(turn))

  rim = Point { y: owner_room - packed.radius }
  if every i, radius in radii { centers[i].distance(rim) >= radius + owner_room } {
    centers[radii.size] = rim
  }

  Packing { centers, radius: packed.radius + margin }
}

fn cell_at(center: Point, contents: Packing, scale: F64) -> Cell {
  held = contents.centers.size - 1
  (room, lump) = if held == 0 { (1.0, 0.0) } else { (owner_room, contents.radius) }
  Cell {
    room: Circle { center: center.plus(contents.centers[held]).times(scale), radius: room * scale },
    lump: Circle { center: center.times(scale), radius: lump * scale },
  }
}
