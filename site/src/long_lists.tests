import test_tabs { BrowserTab, css }
import ./visits { let_it_draw, open_still, start_with }

with test_tabs

fn guests(count: Size) -> List<Text> { List.filled_by(count, it => "Guest {(it + 1).zero_pad(2)}") }

// Ann invited Bo and Cy, and fifteen guests joined, one a day from the first of February.
fn open_with_guests(invited_by: Str) -> BrowserTab {
  var rows = "Ann,2026-01-06,,yes\nBo,2026-01-13,Ann\nCy,2026-01-20,Ann\n"
  for before, guest in guests(15) {
    rows.add("{guest},2026-02-{(before + 1).zero_pad(2)},{invited_by}\n")
  }

  tab = open_still()
  start_with(tab, rows)
  tab
}

fn go_to_february(tab: BrowserTab, day: Int) {
  tab.type("Date", "{day + 2}")
  expect tab.texts(css(".tally .date")) == ["Feb {day}, 2026"]
}

fn opened(tab: BrowserTab) -> List<Text> { tab.texts(css("#story ol li")) }

// The page would take a quick press in the same place for half of a double one.
fn press(tab: BrowserTab, selector: Str) {
  tab.click(css(selector))
  let_it_draw()
}

test "everyone who melts can be read, and the list follows the date" {
  set_time_limit(120s)
  tab = open_with_guests("Bo")
  tab.click("Lift Bo")
  expect tab.texts(css(".aftermath p"))
    == ["15 members melt: {guests(11).join(", ")} and 4 others."]
  tab.click("4 others")
  expect opened(tab) == guests(15)
  go_to_february(tab, 13)
  expect opened(tab) == guests(13)
  go_to_february(tab, 12)
  expect tab.texts(css(".aftermath p"))
    == ["12 members melt: {guests(11).join(", ")} and Guest 12."]
  expect opened(tab).is_empty() and tab.count(css(".aftermath button")) == 0
}

test "a profile can show all whom someone invited, and all who would melt" {
  set_time_limit(120s)
  tab = open_with_guests("Bo")
  tab.click(css(".ranking .name", text: "Bo"))
  for part in [".profile dl", ".profile > :not(dl, header)"] {
    press(tab, "{part} [aria-expanded=false]")
    expect opened(tab) == guests(15)
    press(tab, "{part} [aria-expanded=true]")
    expect opened(tab).is_empty()
  }
}

test "everyone who's saved by another route can be read" {
  set_time_limit(120s)
  tab = open_with_guests("Bo; Cy")
  tab.click("Find Bo")
  tab.click("Lift Bo out")
  expect tab.texts(css(".aftermath p"))
    == ["Nobody melts.", "Saved by another route: {guests(11).join(", ")} and 4 others."]
  tab.click("4 others")
  expect opened(tab) == guests(15)
}
