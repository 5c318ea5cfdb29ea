// Where those who have no route stand in the picture, and their caption.
import test_tabs { BrowserTab, TestColor, css, wait }
import ./layout/geometry { Point, polar }
import ./layout/stage { Stage }
import ./rules/choirs { friends, miriam_and }
import ./visits {
  color_at, let_it_draw, open_stage, open_still, open_with, pick, start_with, tally,
}

with test_tabs

const white = TestColor { r: 255, g: 255, b: 255, a: 255 }
const water = TestColor { r: 159, g: 208, b: 245, a: 255 }

// Miriam invited twelve friends, and then 25 guests walked in on one day.
const with_walk_ins: Text =
  miriam_and(friends) + List.filled_by(25, it => "Guest {it + 1},2026-01-20\n").join("")

// Where the heads are, from left to right, when this many fill the room beside the ball.
fn row_of(tab: BrowserTab, count: Size) -> List<Point> {
  shown = open_stage(tab)
  List.filled_by(count, it => {
    shown.ground_at(shown.width * (0.77 + 0.18 * F64(it + 1) / F64(count))).moved(0.0, -30.0)
  })
}

fn has_whole_face(tab: BrowserTab, head: Point) -> Bool {
  has_mouth = color_at(tab, head.moved(0.0, 5.0)).r < 60
  has_mouth and [-6.0, 6.0].all(cheek => color_at(tab, head.moved(cheek, 3.0)) == white)
}

test "each walk-in who's drawn beside the ball has a whole face, and can be picked" {
  set_time_limit(120s)
  (width, height, drawn) = each((1400, 900, 8), (390, 800, 3))
  tab = open_with(with_walk_ins)
  tab.resize(width, height)
  tab.click(each("Slice", "Lumps"))
  let_it_draw()
  heads = row_of(tab, drawn)
  expect tally(tab) == ["13 in the ball"] and heads.all(it => has_whole_face(tab, it))
  expect heads.flat_map(it => pick(tab, it))
    == [1, 10, 11, 12, 13, 14, 15, 16][..drawn].map(it => "Guest {it}")
}

// A test can't read the canvas's lettering. This sees whether there's any, and reads its
// description.
fn caption(tab: BrowserTab) -> Text? {
  shown = open_stage(tab)
  end = shown.ground_at(shown.width * 0.95).moved(0.0, 12.0)
  is_lettered = any left in 0..16 { color_at(tab, end.moved(-F64(left), 0.0)).r < 150 }
  description = tab.attribute(css("canvas"), "aria-description")
  expect is_lettered == (description is not none)
  description
}

test "the caption counts all who have no route by the date shown, and the list names them" {
  set_time_limit(120s)
  (width, height) = each((1400, 900), (390, 800))
  tab = open_with(with_walk_ins)
  tab.resize(width, height)
  for mode in ["Slice", "Lumps"] {
    tab.click(mode)
    tab.type("Date", "2")
    let_it_draw()
    expect caption(tab) == "No route in: 25" and has_whole_face(tab, row_of(tab, 1)[0])
    tab.type("Date", "1")
    let_it_draw()
    expect caption(tab) is none and not has_whole_face(tab, row_of(tab, 1)[0])
  }

  tab.click("Flagged (0)")
  expect tab.texts(css(".loose"))[0].words().list().count(it => it == "Guest") == 25
}

// The dark pixels on a line through the middle of the caption, and on one along its foot.
fn caption_ink(tab: BrowserTab) -> List<Text> {
  shown = open_stage(tab)
  [11.0, 14.0].map(down => {
    start = shown.ground_at(shown.width * 0.95 - 62.0).moved(0.0, down)
    List
      .filled_by(72, it => if color_at(tab, start.moved(F64(it), 0.0)).r < 190 { "#" } else { "." })
      .join("")
  })
}

test "a puddle that reaches the caption neither hides its lettering nor shows through it" {
  set_time_limit(180s)

  // The first two have as many drops as can be named, and the last has too many.
  (width, height, drops) = each((1400, 900, 36), (390, 800, 13), (390, 800, 60))
  tab = open_still()
  tab.set_frame_rate(1)
  tab.resize(width, height)
  rows = List.filled_by(25, it => "Guest {it},2026-01-20\n")
    + List.filled_by(drops, it => "Follower {it},2026-01-20,Ann\n")
  start_with(tab, miriam_and(["Ann"]) + rows.join(""))
  tab.click("Lumps")
  wait(2s)
  dry = caption_ink(tab)
  expect dry.all(line => 15 < line.bytes.count(it => it == '#') < 60)

  tab.click("Lift Ann")
  wait(2s)
  shore = open_stage(tab).ground_at(open_stage(tab).width * 0.93)
  expect any down in 24..52 { color_at(tab, shore.moved(0.0, F64(down))) == water }
  expect caption_ink(tab) == dry
}

test "someone who's left out has no thread until they're found, and is then drawn" {
  set_time_limit(120s)
  tab = open_with(with_walk_ins + "Walt,2026-01-21,Zed\nZed,2026-01-27,Miriam")
  tab.click("Slice")
  let_it_draw()
  last = row_of(tab, 1)[0]
  expect not has_red_arrow(tab, last)

  tab.click("Find Walt")
  let_it_draw()
  expect has_red_arrow(tab, last) and has_whole_face(tab, last) and pick(tab, last) == ["Walt"]
  tab.click("Close")
  let_it_draw()
  expect pick(tab, last) == ["Guest 16"]
}

// This looks round the top of a head, just outside its halo.
fn has_red_arrow(tab: BrowserTab, head: Point) -> Bool {
  any step in 0..40 {
    color = color_at(tab, head.plus(polar(-0.08 * F64(step), 20.0 + F64(step % 2))))
    color.r > color.b + 30 and color.g < 110
  }
}

test "walk-ins who share a date have whole faces on the hill too" {
  set_time_limit(120s)
  tab = open_with(with_walk_ins)
  hill = Stage { ..open_stage(tab), opening: 0.0, travel: 2.0 }
  for aside in [-20.67, 0.0, 20.67] {
    expect has_whole_face(tab, hill.ground_at(hill.stop_at(2).x + aside).moved(0.0, -30.0))
  }
}
