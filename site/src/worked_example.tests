// One small choir, worked through by hand. README.md shows its list, and the first test's answers.
import test_tabs { BrowserTab, css }
import ./visits {
  aftermath, fill_in, inviters_of, let_it_draw, lift, open_with, ranking, stakes, tally,
}

with test_tabs

// Di leaves on the last date, Flo has two ways in, and Gil's only invitation is late.
const example = """
  Name,Joined,Invited by,Founder,Left
  Ann,2026-01-06,,yes,
  Bo,2026-01-13,Ann,,
  Cy,2026-01-20,Ann,,
  Di,2026-01-27,Bo,,2026-03-03
  Ed,2026-02-03,Di,,
  Flo,2026-02-10,Bo; Cy,,
  Gil,2026-02-17,Hal,,
  Hal,2026-02-24,Bo,,
  """

fn date_shown(tab: BrowserTab) -> List<Text> { tab.texts(css(".tally .date")) }

fn news(tab: BrowserTab) -> List<Text> { tab.texts(css(".news")) }

test "Bo is the most missed, and lifting him melts three and leaves Flo" {
  set_time_limit(120s)
  tab = open_with(example)
  expect date_shown(tab) == ["Mar 3, 2026"]
  expect tally(tab) == ["7 in the ball", "6 still singing"] and tab.is_visible("Flagged (1)")
  expect ranking(tab) == ["Bo 2", "Di 1", "Ann 5"]
  tab.click("Everyone")
  expect ranking(tab) == ["Bo 3", "Di 1", "Ann 6"]

  tab.click("Still singing")
  tab.click("Lift Bo")
  expect tally(tab) == ["3 in the ball", "3 still singing", "3 melted", "2 still singing"]
  expect aftermath(tab) == [
    "2 who are still singing melt: Ed and Hal.",
    "1 more has left.",
    "Saved by another route: Flo.",
  ]
}

test "a profile says whether someone has melted, never had a route or has another" {
  set_time_limit(120s)
  tab = open_with(example)
  lift(tab, "Bo")
  tab.click("Find Ed")
  expect stakes(tab) == ["Ed has melted, with no route left from a founder."]
  tab.click("Find Gil")
  expect stakes(tab) == ["Gil has no route from a founder, so never stuck to the ball."]
  tab.click("Find Flo")
  expect tab.texts(css(".profile dd")).last() == "Ann → Cy → Flo"
}

test "the roll without Bo tells of those who never come, and can skip to its end" {
  set_time_limit(120s)
  tab = open_with(example)
  lift(tab, "Bo")
  tab.click("Roll")
  tab.type("Date", "1")
  expect date_shown(tab) == ["Jan 13, 2026"] and news(tab) == ["Bo has been lifted out."]
  tab.type("Date", "3")
  expect date_shown(tab) == ["Jan 27, 2026"] and news(tab) == ["Nobody is left to invite Di."]
  expect tally(tab) == ["2 in the ball", "2 still singing", "1 melted", "1 still singing"]

  tab.click("Skip to the end")
  expect date_shown(tab) == ["Mar 3, 2026"] and news(tab) == ["Di leaves."]
  expect tab.is_disabled("Skip to the end")
}

test "when one leaver is all who'd melt, the profile and the panel both say so" {
  set_time_limit(120s)
  tab = open_with(example)
  for name in ["Ed", "Hal"] { lift(tab, name) }
  tab.click("Find Bo")
  expect stakes(tab)
    == ["Nobody who's still singing would melt without Bo, but 1 who has left would."]
  tab.click("Lift Bo out")
  expect aftermath(tab) == [
    "Nobody who's still singing melts, but 1 who has left does.",
    "Saved by another route: Flo.",
  ]
}

test "without Ann, the ranking and the nesting both say that the ball is empty" {
  set_time_limit(120s)
  tab = open_with(example)
  lift(tab, "Ann")
  expect tally(tab) == ["0 in the ball", "0 still singing", "6 melted", "5 still singing"]
  for topic in ["Most missed", "Nesting"] {
    tab.click(topic)
    expect tab.texts(css(".listing")) == ["Nobody is in the ball."]
  }
}

// This leaves the form open.
fn enter_ida(tab: BrowserTab, inviters: Str) {
  tab.click("Add a member")
  fill_in(tab, "Ida", "2026-03-10", [])
  tab.type("Everyone who invited them", inviters)
  tab.press("enter")
}

test "a later member takes the ball on to her date, and has her inviters' own spellings" {
  set_time_limit(120s)
  tab = open_with(example)
  enter_ida(tab, "ed; CY")
  tab.click("Save")
  let_it_draw()
  expect inviters_of(tab, "Ida") == ["Ed", "Cy"]
  expect date_shown(tab) == ["Mar 10, 2026"] and tally(tab) == ["8 in the ball", "7 still singing"]
  expect ranking(tab) == ["Bo 2", "Di 1", "Ann 6"]
}

test "an inviter who isn't listed is warned of, and is then flagged and lets nobody in" {
  set_time_limit(120s)
  tab = open_with(example)
  enter_ida(tab, "The vicar")
  expect tab.texts(css("dialog .warning"))
    == ["The vicar gets no credit for Ida. The vicar isn't in the record."]
  tab.click("Save")
  expect tally(tab) == ["7 in the ball", "6 still singing"] and tab.is_visible("Flagged (2)")
}
