import ../rules/choirs { Seed, founder, grown_from, singer }
import ../rules/snowball { everyone }
import ./picking { person_at }
import ./scene { Mode }
import ./scenes { scene_of }

fn play(edit moving: Motion, shown: Scene, tenths: Int) {
  for _ in 0..tenths { moving.advance(shown, F64(shown.census.joined - 1), 0.1) }
}

test "a lift in the middle of the roll gathers everyone before anyone melts" {
  people = [founder(1), singer(2, [0]), singer(3, [1]), singer(4, [0])]
  var moving = Motion { stage: Stage { width: 900.0, height: 600.0 } }
  play(edit moving, scene_of(people, :whole, stops_left: 2), 1)
  expect moving.figures.map(it => it.away) == [0.0, 0.0, 1.0, 1.0]
  play(edit moving, scene_of(people, :sliced, lifted: [1]), 12)
  expect moving.figures.map(it => it.away) == [0.0, 1.0, 0.0, 0.0]
  play(edit moving, scene_of(people, :sliced, lifted: [1]), 22)
  expect moving.figures.map(it => it.away) == [0.0, 1.0, 1.0, 0.0]
}

// A choir with a crowd of walk-ins, at any of its dates, on a canvas of any shape.
data Outing { seeds: List<Seed>, walk_ins: u8, date: u8, mode: Mode, width: u8, height: u8 }

fn Outing.scene(self) -> Scene {
  count = Int(@walk_ins) % 64
  people = grown_from(@seeds) + List.filled_by(count + 1, it => singer(26 + it / 12, []))
  scene_of(people, @mode, stops_left: Size(@date))
}

fn Outing.at_rest(self, shown: Scene, spotlit: Size) -> Motion {
  stage = Stage { width: 280.0 + 4.0 * F64(@width), height: 400.0 + 2.0 * F64(@height) }
  var moving = Motion { stage }
  for _ in 0..2 { moving.advance(shown, 0.0, 60.0, spotlit: spotlit) }
  moving
}

test "no standing figure covers another, and each beside the ball can be picked" (
  outing: Outing,
  picked: u8,
) {
  shown = outing.scene()
  spotlit = Int(picked) % shown.census.joined
  moving = outing.at_rest(shown, spotlit)
  heads = moving.heads()
  is_open = shown.mode != :whole
  drawn = everyone(if is_open { shown.census.joined } else { heads.size })
    .filter(it => moving.figures[it].is_drawn())
  expect drawn.has(spotlit) and shown.those(:packed).all(it => drawn.has(it))

  standing = drawn.filter(it => shown.fate(it) != :packed)
  if is_open { expect standing.size >= min(shown.those(:loose).size, 2) }

  for person in standing {
    // A rolling ball passes over those whom it leaves behind, but an open one keeps clear of them.
    for other in if is_open { drawn } else { standing } {
      expect other == person or heads[person].gap_to(heads[other].center) >= heads[other].radius
    }

    if is_open {
      expect heads[person].center.x + heads[person].radius <= moving.stage.width
      expect person_at(moving, heads[person].center, shown) == person
    }
  }
}

test "three who share a date all stand on the hill, a face apart" {
  outing = Outing { seeds: [], walk_ins: 2, date: 0, mode: :whole, width: 0, height: 0 }
  moving = outing.at_rest(outing.scene(), 0)
  heads = moving.heads()
  expect moving.figures.map(it => it.is_drawn()) == [true, true, true]
  expect [0, 2].all(it => heads[it].center.distance(heads[1].center) >= 20.0)
}
