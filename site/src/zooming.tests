// Panning, pinching and the wheel.
import test_tabs { BrowserTab, TestColor, css }
import ./layout/geometry { Point }
import ./visits { carry, color_at, let_it_draw, open_sliced, open_stage, pick, seat_of, tally }

with test_tabs

const canvas = css("canvas")
const white = TestColor { r: 255, g: 255, b: 255, a: 255 }

fn middle(tab: BrowserTab) -> Point {
  shown = open_stage(tab)
  Point { x: shown.width / 2.0, y: shown.height / 2.0 }
}

// Whether a face is painted here at this magnification, and a click on it picks this person.
fn is_at(tab: BrowserTab, name: Str, head: Point, scale: F64) -> Bool {
  let_it_draw()
  has_face = color_at(tab, head.moved(0.0, 5.0 * scale)).r < 60
    and [-6.0, 6.0].all(cheek => color_at(tab, head.moved(cheek * scale, 3.0 * scale)) == white)
  has_face and pick(tab, head) == [name]
}

fn zoomed_in() -> BrowserTab {
  tab = open_sliced()
  tab.click("Zoom in")
  let_it_draw()
  tab
}

// No head is near this point, whether or not the picture is zoomed in by one step.
const bare = Point { x: 40.0, y: 620.0 }

test "a drag on bare snow pans a zoomed picture, with a mouse or a finger" {
  set_time_limit(120s)
  tab = zoomed_in()
  to = bare.moved(70.0, -110.0)
  if each(true, false) {
    carry(tab, bare, to)
    tab.pointer_up()
  } else {
    tab.finger_down(canvas, bare.x, bare.y)
    tab.finger_move(canvas, to.x, to.y)
    tab.finger_up()
  }

  theo = middle(tab).toward(seat_of(tab, "Theo"), 2.0).moved(70.0, -110.0)
  expect tally(tab) == ["54 in the ball"] and is_at(tab, "Theo", theo, 2.0)
}

test "a pan stops at the picture's edge, and ends when it's let go outside the canvas" {
  set_time_limit(120s)
  tab = zoomed_in()
  carry(tab, bare, Point { x: open_stage(tab).width + 100.0, y: bare.y })
  tab.pointer_up()
  kofi = seat_of(tab, "Kofi").times(2.0).moved(0.0, -middle(tab).y)
  expect is_at(tab, "Kofi", kofi, 2.0)

  tab.click("Show all")
  carry(tab, bare, bare.moved(70.0, -110.0))
  tab.pointer_up()
  expect is_at(tab, "Theo", seat_of(tab, "Theo"), 1.0)
}

// Puts one finger on `held`, and slides another from one distance off it to another.
fn pinch(tab: BrowserTab, held: Point, from: Point, to: Point) {
  tab.finger_down(canvas, held.x, held.y)
  tab.finger_down(canvas, held.x + from.x, held.y + from.y, finger: 2)
  tab.finger_move(canvas, held.x + to.x, held.y + to.y, finger: 2)
  tab.finger_up(finger: 2)
  tab.finger_up()
}

test "a pinch zooms by as much as the fingers part, either way, and lifts nobody" {
  set_time_limit(120s)
  tab = open_sliced()
  dot = seat_of(tab, "Dot")

  // The first finger lands on someone, or the second does, or they part the way a page scrolls.
  (across, down) = (Point { x: 100.0 }, Point { y: 100.0 })
  (held, apart) =
    each((dot, across), (dot.minus(across), across), (Point { x: 150.0, y: 250.0 }, down))
  pinch(tab, held, apart, apart.times(1.5))
  expect tally(tab) == ["54 in the ball"] and tab.count(css(".profile")) == 0
  expect is_at(tab, "Theo", held.toward(seat_of(tab, "Theo"), 1.5), 1.5)

  pinch(tab, held, apart.times(2.0), apart)
  expect tab.is_disabled("Zoom out") and is_at(tab, "Dot", dot, 1.0)
}

// A tab's wheel ignores the keys that are held, so layout/stage.tests has the wheel with Ctrl.
test "the wheel alone scrolls the page, and leaves a zoomed picture as it was" {
  set_time_limit(120s)
  tab = zoomed_in()
  top = tab.bounding_box(canvas).y
  tab.scroll_by(canvas, 0.0, 60.0)
  let_it_draw()
  expect tab.bounding_box(canvas).y == top - 60.0
  expect is_at(tab, "Theo", middle(tab).toward(seat_of(tab, "Theo"), 2.0), 2.0)
}
