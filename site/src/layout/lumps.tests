import ../rules/choirs { Seed, grown_from }
import ../rules/routes { melted_by }

const hair = 0.000001

test "a lump encloses its owner and those who'd melt, and touches nobody else" (
  seeds: List<Seed>,
  lifted: u8,
) {
  ball = Snowball(grown_from(seeds), [Int(lifted) % 24])
  Lumps { cells, reach } = lumps_of(ball, ball.people.size)
  packed = ball.those(:packed, ball.people.size)
  for owner in packed {
    Cell { room, lump } = cells[owner]
    expect room.radius > 0.0 and room.center.length() + room.radius <= reach + hair

    melted = melted_by(ball.people, ball.lifted, owner)
    expect (lump.radius == 0.0) == melted.is_empty()
    expect melted.is_empty() or lump.gap_to(room.center) <= hair - room.radius
    for person in packed.filter(it => it != owner) {
      other = cells[person].room
      expect room.gap_to(other.center) >= other.radius - hair
      gap = lump.gap_to(other.center)
      expect if melted.has(person) {
        gap <= hair - other.radius
      } else {
        gap >= other.radius - hair
      }
    }
  }
}
