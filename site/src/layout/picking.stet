// Whom a point of the picture means, when it's pointed at or pressed.
import ../rules/snowball { everyone }
import ./geometry { Circle, Point }
import ./labels { Label }
import ./motion { Motion }
import ./scene { Scene }

// Whose face is at a point, or else whose name, or else whose head is close by. Only those who have
// joined count.
pub fn person_at(moving: Motion, point: Point, scene: Scene) -> Size? {
  // A press on a name never gives someone else, unless it's on their face too.
  claim if result is some(person) and moving.names.any(it => it.is_at(point)) {
    moving.names.any(it => it.person == person and it.is_at(point))
      or is_on_face(point, person, moving.heads()[person], scene)
  }

  all = moving.heads()
  drawn = everyone(min(scene.census.joined, all.size)).filter(it => moving.figures[it].is_drawn())
  faces = drawn.filter(it => is_on_face(point, it, all[it], scene))
  if not faces.is_empty() { return faces.min_by(it => all[it].gap_to(point)) }
  if name_at(moving, point) is some(name) { return drawn.first_where(it => it == name.person) }

  nearest = try drawn.min_by(it => all[it].gap_to(point))
  if all[nearest].gap_to(point) < 10.0 { nearest } else { none }
}

// Someone who has left has a square chin, until they melt.
fn is_on_face(point: Point, person: Size, head: Circle, scene: Scene) -> Bool {
  offset = point.minus(head.center)
  is_square = scene.census.has_left(person) and scene.fate(person) != :melted
  head.gap_to(point) <= 0.0
    or (is_square and offset.x.abs() <= head.radius and 0.0 <= offset.y <= head.radius)
}

// A name's fringe may overlap the next name.
fn name_at(moving: Motion, point: Point) -> Label? {
  moving.names.filter(it => it.is_at(point)).min_by(it => it.gap_to(point))
}

// The spotlight gives a name the first choice of room, which could take it from under the pointer.
// So one that's pointed at keeps its spot, for as long as its owner is in the spotlight.
pub fn pin_name_at(edit moving: Motion, point: Point, spotlit: Size?) {
  if name_at(moving, point) is some(name) and name.person == spotlit { moving.pinned = name }
}
