// Finds room for names beside the heads. A name that has none is left out, unless it must show.
import ./geometry { Circle, Point }
import ./places { standing_height }

const label_height = 12.0

// A name's accents, and the pale edge round its letters, stick out by this much.
const fringe = 2.0

// Which side of its head a name prefers.
pub type Side = below | above | underfoot

// `spot` is which of the places round its head a name has, or is to try first.
pub data Label {
  person: Size,
  width: F64,
  side: Side = :below,
  must_show: Bool = false,
  spot: Size = 0,
  center: Point = Point {},
}

// Those that come first in `wanted` get the first choice of room.
pub fn arrange(wanted: [Label], heads: [Circle], stage_width: F64) -> List<Label> {
  var placed = List<Label>()
  for label in wanted {
    choices = label.choices(heads[label.person])
    choice = choices.sorted_by(it => it.spot != label.spot).first_where(it => {
      it.width / 2.0 <= it.center.x <= stage_width - it.width / 2.0
        and not placed.any(other => it.overlaps(other))
        and not heads.any(head => it.covers(head))
        and not (it.side == :above and it != choices[0] and it.has_strayed(heads))
    })

    if choice is some(it) { placed.push(it) } else if label.must_show { placed.push(choices[0]) }
  }

  placed
}

fn Label.choices(self, head: Circle) -> List<Label> {
  down = match @side {
    :below => head.radius + label_height / 2.0 + 2.0
    :above => -head.radius - label_height
    :underfoot => head.radius * 3.0 + label_height
  }

  across = head.radius + @width / 2.0 + 3.0
  aside = @width / 2.0

  // A name never goes on the opposite side, where it would seem to belong to the next head along.
  offsets = [(0.0, down), (across, 0.0), (-across, 0.0), (aside, down), (-aside, down)]
  List.filled_by(offsets.size, spot => {
    (x, y) = offsets[spot]
    Label { ..self, spot, center: head.center.moved(x, y) }
  })
}

fn Label.overlaps(self, other: Label) -> Bool {
  apart = @center.minus(other.center)
  apart.y.abs() < label_height and apart.x.abs() < (@width + other.width) / 2.0 + 4.0
}

// How far a point is outside the name, or 0 if it's inside.
pub fn Label.gap_to(self, point: Point) -> F64 {
  across = max((@center.x - point.x).abs() - @width / 2.0, 0.0)
  down = max((@center.y - point.y).abs() - label_height / 2.0, 0.0)
  Point { x: across, y: down }.length()
}

pub fn Label.is_at(self, point: Point) -> Bool { @gap_to(point) <= fringe }

fn Label.covers(self, head: Circle) -> Bool { @gap_to(head.center) < head.radius }

// A name that's moved along a standing row seems to belong to whichever head is then nearest.
fn Label.has_strayed(self, heads: [Circle]) -> Bool {
  own_gap = heads[@person].gap_to(@center)
  heads.count(it => it.gap_to(@center) <= own_gap) > 1
}
