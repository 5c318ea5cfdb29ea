// A profile's "Brought in" figure.
import test_tabs { BrowserTab, css }
import ./rules/choirs { chain_of }
import ./visits {
  lift, open_phone, open_still, open_with, ranking, set_leaving_date, start_with, tally,
}

with test_tabs

// Ed has an inviter under each founder, Di leaves, and Walt and Una have no route.
const two_founders = """
  Name,Joined,Invited by,Founder,Left
  Ann,2026-01-06,,yes,
  Zed,2026-01-06,,yes,
  Bo,2026-01-13,Ann,,
  Cy,2026-01-13,Zed,,
  Di,2026-01-20,Bo,,2026-03-03
  Ed,2026-01-27,Di; Cy,,
  Flo,2026-02-03,Ed,,
  Walt,2026-02-03,,,
  Gil,2026-03-10,Bo,,
  Una,2026-03-10,Walt,,
  """

const members: List<Text> = ["Ann", "Zed", "Bo", "Cy", "Di", "Ed", "Flo", "Gil", "Walt", "Una"]

const no_line = "no line"

// What the open profile says under "Brought in", which has to come just after "Invited".
fn figure(tab: BrowserTab) -> Text {
  headings = tab.texts(css(".profile dt"))
  expect headings.has("Invited")
  line = headings.find("Brought in") else return no_line
  expect headings[line - 1] == "Invited"
  tab.texts(css(".profile dd"))[line]
}

fn figure_of(tab: BrowserTab, name: Str) -> Text {
  tab.click("Find {name}")
  expect tab.texts(css(".profile h2")) == [name]
  figure(tab)
}

fn figures(tab: BrowserTab, names: [Text]) -> List<Text> { names.map(it => figure_of(tab, it)) }

// These are the answers on the last date of `two_founders`.
fn expect_everyone(tab: BrowserTab) {
  expect figures(tab, members) == ["5", "3", "4", "2", "2", "1", "0", "0", no_line, no_line]
  expect ranking(tab) == ["Bo 2", "Ed 1", "Ann 3", "Zed 1"]
}

test "each profile in the ball says how many were brought in, and reading them changes nothing" {
  set_time_limit(120s)
  tab = open_with(two_founders)
  tab.click("Everyone")
  (saved, counts) = (tab.stored(:local, "choir"), tally(tab))
  expect_everyone(tab)
  expect tab.stored(:local, "choir") == saved and tally(tab) == counts
}

test "with Still singing a leaver isn't counted but has a figure, and the line says so" {
  set_time_limit(120s)
  tab = open_with(two_founders)
  expect figures(tab, members)
    == [4, 3, 3, 2, 2, 1, 0, 0].map(it => "{it} still singing") + [no_line, no_line]
}

test "an open profile's figure follows the date and the choice" {
  set_time_limit(120s)
  tab = open_with(two_founders)
  tab.click("Find Bo")
  days = [("Jan 13", 0), ("Jan 20", 1), ("Jan 27", 2), ("Feb 3", 3), ("Mar 3", 2), ("Mar 10", 3)]
  for before, (day, count) in days {
    tab.type("Date", "{before + 1}")
    expect tab.texts(css(".tally .date")) == ["{day}, 2026"]
    expect figure(tab) == "{count} still singing"
  }

  tab.click("Everyone")
  expect figure(tab) == "4"
}

test "those who are lifted or have melted add nothing, and have no figure" {
  set_time_limit(120s)
  tab = open_with(two_founders)
  tab.click("Everyone")
  lift(tab, "Di")
  expect figures(tab, ["Ann", "Bo", "Zed", "Cy", "Di"]) == ["2", "1", "3", "2", no_line]
  lift(tab, "Cy")
  expect figures(tab, ["Ed", "Flo", "Zed"]) == [no_line, no_line, "0"]
  tab.click("Close")
  tab.click("Put everyone back")
  expect_everyone(tab)
}

test "an open profile's figure follows the lifts" {
  set_time_limit(120s)
  tab = open_with(two_founders)
  lift(tab, "Ed")
  expect figure_of(tab, "Ed") == no_line
  tab.click("Put Ed back")
  expect figure(tab) == "1 still singing"
}

test "an open profile's figure follows an edit, and its undoing" {
  set_time_limit(120s)
  tab = open_with(two_founders)
  tab.click("Everyone")
  tab.click("Find Ann")
  tab.click("Edit Walt")
  tab.type("Joined on", "2026-03-10")
  tab.type("Everyone who invited them", "Gil,")
  tab.click("Save")
  expect figure(tab) == "7"
  expect figures(tab, ["Walt", "Gil", "Bo"]) == ["1", "2", "6"]
  tab.click("Undo")
  expect figure(tab) == "4"
  expect_everyone(tab)
}

test "with no leaving dates the line is just the number" {
  set_time_limit(120s)
  tab = open_with(two_founders)
  tab.click("Find Bo")
  set_leaving_date(tab, "Di", "")
  expect figure(tab) == "4"
}

// The table shows a long record a page at a time.
fn search(tab: BrowserTab, name: Str) { tab.type(css("input[type=search]"), name) }

test "the figure goes all the way down a chain of 200, as far as anyone who's lifted" {
  set_time_limit(180s)
  tab = open_with(chain_of(List.filled_by(200, it => "M{it + 1}")))
  tab.set_frame_rate(1)
  founder = css(".ranking .name", text: "M1")
  tab.click(founder)
  expect figure(tab) == "199"
  for (name, count) in [("M150", "50"), ("M200", "0")] {
    search(tab, name)
    expect figure_of(tab, name) == count
  }

  search(tab, "M101")
  lift(tab, "M101")
  tab.click(founder)
  expect figure(tab) == "99"
}

// Many in the sample have two inviters, and Ada and Ben invited each other on one day.
test "the sample's founder brought in each of the others in the ball once" {
  set_time_limit(120s)
  tab = open_still()
  expect tally(tab) == ["54 in the ball"]
  for (name, count) in [("Miriam", "53"), ("Yuki", "2"), ("Ada", "1"), ("Ben", "1")] {
    search(tab, name)
    expect figure_of(tab, name) == count
  }
}

test "the figure fits on one line of a phone" {
  set_time_limit(120s)
  tab = open_phone()
  start_with(tab, two_founders)
  tab.tap(css(".ranking .name", text: "Bo"))
  line = tab.bounding_box(css(".profile dd", text: "3 still singing"))
  expect line.height == tab.bounding_box(css(".profile dt", text: "Joined")).height
  for part in ["html", "#story"] { expect not tab.overflows_horizontally(css(part)) }
}

test "a usual profile has room for the line, so the ranking stays where it was" {
  set_time_limit(120s)
  tab = open_still()
  before = tab.bounding_box(css("#story")).height
  tab.click(css(".ranking .name", text: "Priya"))
  expect figure(tab) != no_line and tab.bounding_box(css("#story")).height == before
}
