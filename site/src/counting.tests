// The choice between Still singing and Everyone, and each figure and list that goes by it. What's
// the same under both is in leavers_shown.tests.
import test_tabs { BrowserTab, css }
import ./rules/choirs { with_leavers }
import ./visits {
  aftermath, download, go_to, key_of, let_it_draw, open_phone, open_saved, open_still, open_with,
  ranking, set_leaving_date, stakes, start_with, start_with_file, tally,
}

with test_tabs

fn choice(tab: BrowserTab) -> List<Text> { tab.texts(css(".counting [aria-pressed=true]")) }

// These are the answers on the last date of `with_leavers`.
fn expect_those_still_singing(tab: BrowserTab) {
  expect choice(tab) == ["Still singing"]
  expect tally(tab) == ["8 in the ball", "5 still singing"] and tab.is_visible("Flagged (0)")
  expect ranking(tab) == ["Cy 2", "Bo 1", "Di 1", "Ann 4"]
  expect tab.texts(css(".ranking small"))
    == ["(left) invited 2", "invited 2", "(left) invited 1", "invited 2"]
  expect tab.texts(css(".verdict p"))[1..] == ["Cy", "2 who are still singing have no other way in"]
  expect key_of(tab) == ["via Bo 2", "via Cy 2"]
}

fn expect_everyone(tab: BrowserTab) {
  expect ranking(tab) == ["Bo 3", "Cy 2", "Di 1", "Ann 7"]
  expect tab.texts(css(".verdict p"))[1..] == ["Bo", "3 members have no other way in"]
  expect key_of(tab) == ["via Bo 4", "via Cy 3"]
}

test "the ranking, the most missed, the key and the suggested lift count what's chosen" {
  set_time_limit(120s)
  tab = open_with(with_leavers)
  expect_those_still_singing(tab)
  tab.click("Everyone")
  expect_everyone(tab)
  expect tally(tab) == ["8 in the ball", "5 still singing"]
  tab.click("Slice")
  expect tab.is_visible("What if Bo had never come?")
  tab.click("Still singing")
  expect tab.is_visible("What if Cy had never come?")
}

test "a follower stops counting on the day that they leave" {
  set_time_limit(120s)
  tab = open_with(with_leavers)
  go_to(tab, :feb_10)
  expect ranking(tab) == ["Bo 3", "Cy 1", "Di 1", "Ann 5"]
  go_to(tab, :mar_3)
  expect ranking(tab) == ["Bo 2", "Cy 1", "Di 1", "Ann 4"]
}

test "the nesting holds everyone in the same places, and only its numbers change" {
  set_time_limit(120s)
  tab = open_with(with_leavers)
  tab.click("Nesting")
  tab.click(css("[role=treeitem]", showing: "Bo"))
  rows = css("[role=treeitem]")
  expect tab.texts(rows) == ["Ann +4", "Bo +1", "Di (left) +1", "Ed (left)", "Cy (left) +2"]
  tab.click("Everyone")
  expect tab.texts(rows) == ["Ann +7", "Bo +3", "Di (left) +1", "Ed (left)", "Cy (left) +2"]
}

test "a cost of 0 isn't ranked, and Undo brings it back" {
  set_time_limit(120s)
  tab = open_with(with_leavers)
  set_leaving_date(tab, "Flo", "2026-01-27")
  expect ranking(tab) == ["Cy 2", "Ann 3"]
  tab.click("Undo")
  expect_those_still_singing(tab)
}

test "a founder who leaves keeps the crown, and an empty ranking says why" {
  set_time_limit(120s)
  tab = open_with(with_leavers)
  set_leaving_date(tab, "Ann", "2026-04-07")
  expect tab.attribute("Date", "max") == "8"
  expect tab.texts(css(".tally p")) == ["Apr 7, 2026", "8 in the ball", "4 still singing"]
  expect tab.texts(css("[aria-label=Founders] :is(.cost, .name)")) == ["4", "Ann"]

  for name in ["Flo", "Gil", "Hal"] { set_leaving_date(tab, name, "2026-04-07") }
  expect ranking(tab) == ["Ann 1"]
  expect tab.is_visible("Nobody in the ball who's still singing depends on anyone but a founder.")

  set_leaving_date(tab, "Bo", "2026-04-07")
  expect tally(tab) == ["8 in the ball", "0 still singing"] and ranking(tab).is_empty()
  expect tab.has_text(css(".ranking"), "Nobody in the ball is still singing")
  expect key_of(tab) == ["via Bo 0", "via Cy 0"] and tab.count(css(".verdict")) == 0
  tab.type("Date", "0")
  expect key_of(tab).is_empty()
}

test "the list of who melts names those still singing, and counts the rest" {
  set_time_limit(120s)
  tab = open_with("{with_leavers}\nIda,2026-03-10,Ed; Gil,,")
  tab.click("Find Bo")
  expect stakes(tab) == ["Flo would melt without Bo.", "2 more have left."]
  tab.click("Lift Bo out")
  figures: List<Text> = ["5 in the ball", "4 still singing", "3 melted", "1 still singing"]
  expect tally(tab) == figures
  expect aftermath(tab)
    == ["1 who's still singing melts: Flo.", "2 more have left.", "Saved by another route: Ida."]

  tab.click("Everyone")
  expect tally(tab) == figures and tab.is_visible("Without Bo")
  expect aftermath(tab)
    == ["3 members melt: Di (left), Ed (left) and Flo.", "Saved by another route: Ida."]
}

test "so does the list of who's saved, even if they've all left" {
  set_time_limit(120s)
  tab = open_with(
    "{with_leavers}\nIda,2026-02-03,Ed; Gil,,2026-03-10\nJo,2026-02-03,Ida,,2026-03-03"
  )
  tab.click("Lift Bo")
  expect aftermath(tab)[2..]
    == ["Saved by another route: nobody who's still singing, but 2 who have left."]
  go_to(tab, :mar_3)
  expect aftermath(tab)[2..] == ["Saved by another route: Ida.", "1 more has left."]
  tab.click("Everyone")
  expect aftermath(tab)[1..] == ["Saved by another route: Ida and Jo (left)."]
}

test "the page never says that nobody melts when a leaver does" {
  set_time_limit(120s)
  tab = open_with(with_leavers)
  set_leaving_date(tab, "Flo", "2026-01-27")
  tab.click("Find Hal")
  expect stakes(tab) == ["Nobody would melt without Hal."]
  tab.click("Find Bo")
  expect stakes(tab)
    == ["Nobody who's still singing would melt without Bo, but 3 who have left would."]
  tab.click("Lift Bo out")
  expect aftermath(tab) == ["Nobody who's still singing melts, but 3 who have left do."]
  expect tally(tab)[2..] == ["3 melted", "0 still singing"]

  let_it_draw()
  tab.click("Put Bo back")
  tab.click("Undo")
  expect tally(tab) == ["8 in the ball", "5 still singing"]
  expect ranking(tab) == ["Cy 2", "Bo 1", "Di 1", "Ann 4"]
}

test "the choice keeps the date, the view, the lifts and the pick, and never changes the record" {
  set_time_limit(120s)
  tab = open_with(with_leavers)
  saved = tab.stored(:local, "choir")
  tab.click("Lift Cy")
  tab.click("Lumps")
  go_to(tab, :mar_3)
  tab.click("Find Di")
  figures = tab.texts(css(".tally p"))
  for (wanted, key_press) in [("Everyone", "enter"), ("Still singing", "space")] {
    tab.press_in(wanted, key_press)
    let_it_draw()
    expect choice(tab) == [wanted] and tab.is_focused(wanted)
    expect tab.texts(css(".tally p")) == figures and tab.texts(css(".profile h2")) == ["Di"]
    expect tab.attribute("Lumps", "aria-pressed") == "true" and tab.stored(:local, "choir") == saved
  }
}

test "a finger makes the choice on a phone, where it fits" {
  set_time_limit(120s)
  tab = open_phone()
  start_with(tab, with_leavers)
  tab.tap("Everyone")
  expect_everyone(tab)
  for part in ["html", ".counting"] { expect not tab.overflows_horizontally(css(part)) }
}

test "the answers are the same with no headings, after a reload, and from a download" {
  set_time_limit(120s)
  tab = open_with(with_leavers.lines()[1..].join("\n"))
  expect_those_still_singing(tab)
  tab.click("Everyone")
  tab.reload()
  expect_those_still_singing(tab)

  tab.click("Everyone")
  file = download(tab)
  expect file.text().ends_with("{with_leavers.lines().join("\r\n")}\r\n")
  start_with_file(tab, file.body)
  tab.click("Replace")
  expect_those_still_singing(tab)
}

// These are just as the page saved and downloaded that choir before it had leaving dates.
const old_record = """
  \{"stet_version":2,"title":"Our choir","members":\{
  "ann":\{"name":"Ann","joined":"2026-01-06","invited_by":[],"is_founder":true},
  "bo":\{"name":"Bo","joined":"2026-01-13","invited_by":["Ann"],"is_founder":false},
  "cy":\{"name":"Cy","joined":"2026-01-13","invited_by":["Ann"],"is_founder":false},
  "di":\{"name":"Di","joined":"2026-01-20","invited_by":["Bo"],"is_founder":false},
  "ed":\{"name":"Ed","joined":"2026-01-20","invited_by":["Bo"],"is_founder":false},
  "flo":\{"name":"Flo","joined":"2026-01-27","invited_by":["Di"],"is_founder":false},
  "gil":\{"name":"Gil","joined":"2026-02-03","invited_by":["Cy"],"is_founder":false},
  "hal":\{"name":"Hal","joined":"2026-03-10","invited_by":["Cy"],"is_founder":false}}}
  """

const old_download = "\u{feff}Name,Joined,Invited by,Founder\r\nAnn,2026-01-06,,yes\r\n"
  + "Bo,2026-01-13,Ann,\r\nCy,2026-01-13,Ann,\r\nDi,2026-01-20,Bo,\r\nEd,2026-01-20,Bo,\r\n"
  + "Flo,2026-01-27,Di,\r\nGil,2026-02-03,Cy,\r\nHal,2026-03-10,Cy,\r\n"

type Source = cleared | saved | downloaded

test "with no leaving dates there's no choice, and everyone counts" {
  set_time_limit(120s)
  source = each(Source.all)
  tab = if source == :saved { open_saved(old_record) } else { open_still() }
  if source == :downloaded { start_with_file(tab, old_download) }
  if source == :cleared {
    start_with(tab, with_leavers)
    for name in ["Cy", "Di", "Ed"] { set_leaving_date(tab, name, "") }
  }

  expect_everyone(tab)
  expect tally(tab) == ["8 in the ball"] and tab.attribute("Date", "max") == "5"
  expect tab.count(css(".counting, .leavers")) == 0
  expect tab.is_visible("How many would melt without each person.")
}

test "nothing that a visitor does at random breaks a page that has leavers" {
  set_time_limit(120s)
  tab = open_with("{with_leavers}\nWalt,2026-01-06,,,2026-01-06")
  tab.click("Lift Bo")
  tab.run_random_steps(60)
}
