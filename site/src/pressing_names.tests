// Pointing at the names in Lumps, and pressing them.
import test_tabs { BrowserTab, css }
import ./layout/geometry { Point }
import ./layout/lumps { lumps_of }
import ./layout/stage { Stage }
import ./rules/network { Network }
import ./rules/sample
import ./rules/snowball { Snowball }
import ./visits { aftermath, carry, let_it_draw, open_stage, open_still, pick, point, tally }

with test_tabs

const sky = Point { x: 60.0, y: 300.0 }

fn open_lumps() -> BrowserTab {
  tab = open_still()
  tab.resize(1300, 850)
  tab.click("Lumps")
  let_it_draw()
  tab
}

fn face_of(tab: BrowserTab, name: Str) -> Point {
  choir = Network(sample.choir())
  lumps = lumps_of(Snowball(choir.people, []), choir.people.size)
  person = choir.find(name) else panic("that's one of the members")
  Stage { ..open_stage(tab), reach: lumps.reach }.place(lumps.cells[person].head().center)
}

// The middle of a name at this size of window. Some have no room below, and are on the right.
fn name_of(tab: BrowserTab, name: Str) -> Point {
  match name {
    "Tomás" | "Abena" => face_of(tab, name).moved(40.0, 0.0)
    "Lucy" => face_of(tab, name).moved(25.0, 0.0)
    else => face_of(tab, name).moved(0.0, 18.2)
  }
}

test "clicking a name picks its owner, and clicking the face next to it picks that" {
  set_time_limit(120s)
  tab = open_lumps()
  for lower in [0.0, 3.0] {
    for name in ["Otis", "Marcus", "Dot", "Tomás", "Abena"] {
      expect pick(tab, name_of(tab, name).moved(0.0, lower)) == [name]
    }
  }

  expect pick(tab, face_of(tab, "Cleo")) == ["Cleo"]
}

test "dragging a name out of the ball lifts its owner, by mouse or finger" {
  set_time_limit(120s)
  tab = open_lumps()
  otis = name_of(tab, "Otis")
  if each(true, false) {
    carry(tab, otis, sky)
    tab.pointer_up()
  } else {
    tab.finger_down(css("canvas"), otis.x, otis.y)
    tab.finger_move(css("canvas"), sky.x, sky.y)
    tab.finger_up()
  }

  expect tab.texts(css(".aftermath h2")) == ["Without Otis"]
  expect aftermath(tab) == ["1 member melts: Cleo.", "Saved by another route: Vera."]
  expect tally(tab) == ["52 in the ball", "1 melted"]
}

// In the spotlight, Lucy's name has the first choice of room, and would rather be below her.
test "a name stays under the pointer once it's pointed at or picked" {
  set_time_limit(120s)
  tab = open_lumps()
  lucy = name_of(tab, "Lucy")
  if each(true, false) { expect pick(tab, face_of(tab, "Dot")) == ["Dot"] }
  for _ in 0..2 {
    point(tab, lucy)
    let_it_draw()
    expect tab.count(css("canvas.over-someone")) == 1
    expect pick(tab, lucy) == ["Lucy"]
    let_it_draw()
  }
}

test "tapping a name twice picks its owner both times" {
  set_time_limit(120s)
  tab = open_lumps()
  lucy = name_of(tab, "Lucy")
  for _ in 0..2 {
    tab.finger_down(css("canvas"), lucy.x, lucy.y)
    tab.finger_up()
    let_it_draw()
    expect tab.texts(css(".profile h2")) == ["Lucy"]
  }
}
