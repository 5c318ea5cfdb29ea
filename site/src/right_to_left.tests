// Names in scripts that run from right to left.
import test_tabs { BrowserTab, css }
import ./rules/choirs { chain_of }
import ./visits { download, open_with }

with test_tabs

// The page's text is in the right order either way, so this goes by where each piece is. It has to
// be to the right of the one before, or below it.
fn expect_in_order(tab: BrowserTab, pieces: Str, count: Size) {
  boxes = tab.bounding_boxes(css(pieces))
  expect boxes.size == count
  for next in 1..boxes.size {
    (before, after) = (boxes[next - 1], boxes[next])
    expect after.x > before.x + before.width or after.y >= before.y + before.height
  }
}

fn expect_route(tab: BrowserTab, names: [Text]) {
  tab.click(css("tbody tr:first-child .link"))
  expect tab.texts(css(".profile dd")).last() == names.join(" → ")
  expect_in_order(tab, ".profile dd:last-child > *", names.size)
}

test "a route runs from left to right in Arabic or Hebrew, and the download has no mark added" {
  set_time_limit(120s)
  names: List<Text> = each(["Ann", "ليلى", "عمر", "Di"], ["שרה", "דוד", "רות"])
  tab = open_with(chain_of(names))
  expect_route(tab, names)

  rows = download(tab).text().lines()[1..].map(it => it.split(',').list()[..3].join(","))
  expect rows.join("\n") == chain_of(names)
}

// A number goes in place of the #. Some have an invisible mark that sets a direction or ends one,
// as a name that's been copied may.
const right_to_left: List<Text> = [
  "لي#لى",
  "שרה #בת דוד",
  "# عمر",
  "דוד Lee#",
  "\u{200f}Di#",
  "רו#\u{2069}ת",
]

const left_to_right: List<Text> = ["Ann#", "#", "Bo# ليلى", "Cy#\u{202e}"]

test "a route runs from left to right, and each name its own way, whatever is next to what" {
  set_time_limit(120s)
  kinds = right_to_left + left_to_right
  pairs = kinds.flat_map(one => kinds.flat_map(other => [one, other]))
  names = List.filled_by(pairs.size, it => pairs[it].replace("#", "{it}"))
  tab = open_with(chain_of(names))
  expect_route(tab, names)
  expect tab.count(css(".profile dd:last-child > :dir(rtl)"))
    == pairs.count(it => right_to_left.has(it))
}

// Sara leaves on the day that Omar joins, and Ruth names Layla, who isn't listed.
const with_neighbors = """
  Ann,2026-01-06,,yes
  דוד,2026-01-07,Ann
  שרה,2026-01-08,Ann,,2026-01-20
  Di,2026-01-09,Ann
  רות,2026-01-10,ليلى
  عمر,2026-01-20,דוד
  """

test "two names don't change places where one ends a sentence or is next in a list" {
  set_time_limit(120s)
  tab = open_with(with_neighbors)
  expect tab.texts(css(".news")) == ["عمر joins, invited by דוד. שרה leaves."]
  expect_in_order(tab, ".news > *", 2)

  tab.click("Find Ann")
  expect tab.texts(css(".profile dd"))[2] == "דוד, שרה (left) and Di"
  expect_in_order(tab, ".profile dd:nth-of-type(3) > *", 2)

  // The panel is then wide enough for a flag to be on one line.
  tab.resize(880, 900)
  tab.click("Flagged (1)")
  expect tab.texts(css(".flags li")) == ["ليلى gets no credit for רות. ليلى isn't in the record."]
  expect_in_order(tab, ".flags li > span > *", 2)
}
