// The colors and the key of a choir that has many routes.
import colors { Color }
import test_tabs { BoundingBox, BrowserTab, css }
import ./layout/geometry { Point }
import ./paint/likeness { broad_gap, lookalikes, parsed, small_gap }
import ./rules/choirs { friends, miriam_and }
import ./rules/sheet
import ./rules/snowball { everyone }
import ./visits { color_at, key_of, let_it_draw, open_still, open_with, seat_of, start_with, tally }

with test_tabs

fn paint_at(tab: BrowserTab, at: Point) -> Color {
  seen = color_at(tab, at)
  colors.rgb(u8(seen.r), u8(seen.g), u8(seen.b))
}

fn tint_in(tab: BrowserTab, selector: Str) -> Color {
  style = tab.attribute(css(selector), "style") else panic("it has a tint")
  parsed(style.replace("--tint:", "").replace(";", "").trim())
}

test "twelve routes and their founder all differ on the layers and the hats" {
  set_time_limit(120s)
  tab = open_with(miriam_and(friends))
  tab.click("Slice")
  let_it_draw()
  expect tally(tab) == ["13 in the ball"]

  choir = sheet.read(miriam_and(friends), "")
  seats = (friends + ["Miriam"]).map(it => seat_of(tab, it, among: choir))
  expect lookalikes(seats.map(it => paint_at(tab, it.moved(0.0, -15.0))), small_gap) == []

  // This looks to one side of each thread, and above the head, where there's no name.
  layers = seats[..12].map(seat => {
    outward = seat.minus(seats[12])
    aside = Point { x: outward.y, y: -outward.x }.times(32.0 / outward.length())
    paint_at(tab, if aside.y < 0.0 { seat.plus(aside) } else { seat.minus(aside) })
  })

  expect lookalikes(layers + [paint_at(tab, seats[12].moved(0.0, -60.0))], broad_gap) == []
}

test "twelve routes and their founder all differ in the lists" {
  set_time_limit(120s)
  tab = open_with(miriam_and(friends))
  dots = List.filled_by(12, it => tint_in(tab, ".branches li:nth-child({it + 1})"))
  expect lookalikes(dots + [tint_in(tab, "[aria-label=Founders] li")], small_gap) == []
}

// The rows of the key that aren't cut off by any box that they're in.
fn routes_on_show(tab: BrowserTab) -> List<Text> {
  (rows, boxes) = (key_of(tab), tab.bounding_boxes(css(".branches li")))
  frames = [".branches", "#story", ".explorer"].map(it => tab.bounding_boxes(css(it)))
  everyone(rows.size)
    .filter(row => frames.all(kind => kind.any(frame => holds(frame, boxes[row]))))
    .map(it => rows[it])
}

// This allows half a pixel for rounding.
fn holds(outer: BoundingBox, inner: BoundingBox) -> Bool {
  -0.5 <= inner.x - outer.x <= outer.width - inner.width + 0.5
    and -0.5 <= inner.y - outer.y <= outer.height - inner.height + 0.5
}

test "the key shows all of twelve routes" {
  set_time_limit(120s)
  tab = open_with(miriam_and(friends))
  expect routes_on_show(tab) == friends.map(it => "via {it} 1")
}

test "the key says how many more of twenty routes there are, and leads to them" {
  set_time_limit(120s)
  tab = open_still()
  twenty = friends + ["Max", "Nan", "Oz", "Pat", "Quin", "Ray", "Sue", "Ted"]
  start_with(tab, miriam_and(twenty))
  expect tally(tab) == ["21 in the ball"] and routes_on_show(tab).size == 12
  tab.click("8 more routes")
  expect routes_on_show(tab) == twenty.map(it => "via {it} 1")

  // Routes that have yet to begin aren't counted.
  tab.type("Date", "0")
  expect tab.count(css(".branches li")) == 0 and not tab.has_text(css(".guide"), "more route")
}

test "in any window, and with any names, each route is on show or counted and within reach" {
  set_time_limit(180s)
  (count, surname) = each((9, ""), (12, " Featherstonehaugh-Cholmondeley"), (13, " Lee"), (60, ""))
  tab = open_still()
  tab.set_frame_rate(1)
  start_with(tab, miriam_and(List.filled_by(count, it => "Singer {it}{surname}")))
  for (width, height) in [(1400, 900), (1000, 500), (390, 800), (320, 600)] {
    tab.resize(width, height)
    offer = tab.texts(css(".guide summary")).first()
    more = offer.map(it => it.cut(' ').0.to_int() else panic("it starts with a number")) else 0
    expect routes_on_show(tab).size + more == count
    if offer is some(label) {
      tab.click(label)
      expect routes_on_show(tab).size == count
      tab.click(label)
    }
  }
}
