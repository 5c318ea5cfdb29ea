import extra/gestures
import ../layout/geometry { Point }
import ../layout/picking { person_at, pin_name_at }
import ../layout/scenes { scene_of }
import ../rules/census { Counting }
import ../rules/choirs { Seed, grown_from, with_leavers }
import ../rules/network { Network }
import ../rules/sample
import ../rules/sheet

fn lump_captions(counting: Counting) -> Text {
  scene = scene_of(Network(sheet.read(with_leavers, "")).people, :lumpy, counting: counting)
  everyone(8).map(it => caption(scene, it)).join(", ")
}

test "a lump's caption has its owner's cost, by what's being counted" {
  expect lump_captions(:still_singing) == "Ann +4, Bo +1, Cy +2, Di +1, Ed, Flo, Gil, Hal"
  expect lump_captions(:everyone) == "Ann +7, Bo +3, Cy +2, Di +1, Ed, Flo, Gil, Hal"
}

test "a long name keeps as many letters in any alphabet" {
  letter = each("a", "ж", "მ", "e\u{301}")
  expect shortened(letter.repeat(20)) == letter.repeat(20)
  expect shortened(letter.repeat(21)) == "{letter.repeat(19)}…"
}

expect shortened("Александра Константиновна") == "Александра Констант…"

// Letters are taken to be about as wide as they are on a screen.
fn show_names(edit moving: Motion, scene: Scene, spotlit: Size?) {
  moving.names = place_by(scene, moving, spotlit, it => 6.0 * F64(it.char_count()))
}

fn at_rest(scene: Scene, width: F64, height: F64, zoom: F64, spotlit: Size?) -> Motion {
  var moving = Motion { stage: Stage { width, height } }
  moving.stage.follow(gestures.Motion { x: width / 2.0, y: height / 2.0, scale: zoom })
  travel = F64(scene.stops.count(it => it.date < (scene.date else it.date)))
  for _ in 0..2 { moving.advance(scene, travel, 60.0, spotlit: spotlit) }
  show_names(edit moving, scene, spotlit)
  moving
}

// The middle of a name, and the corners and edges of its letters.
fn parts_of(name: Label) -> List<Point> {
  [-0.5, 0.0, 0.5].flat_map(x => [-5.9, 0.0, 5.9].map(y => name.center.moved(x * name.width, y)))
}

// Those whose face is drawn at a point. A leaver's is square below their hat.
fn faces_at(moving: Motion, scene: Scene, point: Point) -> List<Size> {
  heads = moving.heads()
  everyone(scene.census.joined).filter(person => {
    at = point.minus(heads[person].center).times(1.0 / heads[person].radius)
    is_square = scene.census.has_left(person) and scene.fate(person) != :melted
    moving.figures[person].is_drawn()
      and (at.length() <= 1.0 or (is_square and at.x.abs() <= 1.0 and 0.0 <= at.y <= 1.0))
  })
}

fn expect_names_to_pick(moving: Motion, scene: Scene) {
  for name in moving.names {
    for point in parts_of(name) {
      faces = faces_at(moving, scene, point)
      picked = person_at(moving, point, scene)
      if faces.is_empty() {
        // Nobody can be picked before they've joined.
        expect picked == if scene.census.has_joined(name.person) { some(name.person) } else { none }
      } else {
        expect faces.any(it => it == picked)
      }
    }
  }
}

test "every name in the sample picks its owner, on a laptop or a phone, and zoomed in" {
  scene = scene_of(Network(sample.choir()).people, each(Mode.sliced, :lumpy))
  (width, height) = each((892.0, 716.0), (958.0, 634.0), (368.0, 546.0))
  moving = at_rest(scene, width, height, each(1.0, 2.0), none)
  expect moving.names.size > 10
  expect_names_to_pick(moving, scene)
  expect_names_to_stay(moving, scene)
}

// Any choir in any view, with someone lifted or in the spotlight, at any date, size and zoom.
data Sight {
  first: Seed,
  rest: List<Seed>,
  mode: Mode,
  lifted: u8?,
  spotlit: u8?,
  date: u8,
  size: (u8, u8),
  zoom: u8,
}

fn Sight.scene(self) -> Scene {
  people = grown_from([@first] + @rest)
  lifted: List<Size> = if @lifted is some(it) { [Int(it) % people.size] } else { [] }
  scene_of(people, @mode, lifted: lifted, stops_left: Int(@date) % 4)
}

fn Sight.at_rest(self, scene: Scene) -> Motion {
  (width, height) = (280.0 + 4.0 * F64(@size.0), 400.0 + 2.0 * F64(@size.1))
  zoom = [1.0, 1.0, 1.5, 2.0, 4.0, 16.0][Int(@zoom) % 6]
  at_rest(scene, width, height, zoom, @spotlit.map(it => Size(Int(it) % scene.census.joined)))
}

test "any part of any name picks its owner, unless it's on someone's face" (sight: Sight) {
  scene = sight.scene()
  expect_names_to_pick(sight.at_rest(scene), scene)
}

// Pointing at someone puts them in the spotlight, and the names are then laid out afresh.
fn expect_names_to_stay(moving: Motion, scene: Scene) {
  for name in moving.names {
    if person_at(moving, name.center, scene) != name.person { continue }
    var pointed = copy moving
    pin_name_at(edit pointed, name.center, name.person)
    for _ in 0..2 {
      pointed.advance(scene, pointed.stage.travel, 60.0, spotlit: name.person)
      show_names(edit pointed, scene, name.person)
      expect pointed.names.any(
        it => it.person == name.person and it.center.distance(name.center) < 0.01
      )
    }
  }
}

test "no name moves when it's pointed at, whoever was in the spotlight" (sight: Sight) {
  scene = sight.scene()
  expect_names_to_stay(sight.at_rest(scene), scene)
}
