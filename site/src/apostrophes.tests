// Names that differ only in their kind of apostrophe, in new records and in old ones.
import test_tabs { BrowserTab, css }
import ./visits {
  aftermath, fill_in, inviters_of, let_it_draw, lift, open_saved, open_still, open_with, refusals,
  start_with_file, tally,
}

with test_tabs

const trio = "Ann,2026-01-06,,yes\nPat O'Neil,2026-01-20,Ann\nCy,2026-02-03,Pat O’Neil"

fn names_in_table(tab: BrowserTab) -> List<Text> { tab.texts(css("tbody .link")) }

test "a phone's apostrophe doesn't make a second person" {
  set_time_limit(120s)
  tab = open_with(trio)
  expect tally(tab) == ["3 in the ball"] and tab.is_visible("Flagged (0)")
  expect inviters_of(tab, "Cy") == ["Pat O'Neil"]
  tab.click("Lift Pat O'Neil")
  expect aftermath(tab) == ["1 member melts: Cy."]
}

test "the table finds a member by any apostrophe" {
  set_time_limit(120s)
  tab = open_with("{trio}\nDi D‘Arcy,2026-02-10,Ann")
  for mark in ["'", "’", "‘", "ʼ"] {
    tab.type("Search", "o{mark}neil")
    let_it_draw()
    expect names_in_table(tab) == ["Cy", "Pat O'Neil"]
    tab.type("Search", "d{mark}arcy")
    let_it_draw()
    expect names_in_table(tab) == ["Di D‘Arcy"]
  }
}

test "a member can't be added again with another apostrophe, but a name with none is new" {
  set_time_limit(120s)
  tab = open_with(trio)
  tab.click("Add a member")
  fill_in(tab, "pat oʼneil", "2026-02-10", ["Ann"])
  tab.click("Save")
  expect refusals(tab)
    == ["Pat O'Neil is already in the record. If this is someone else, add an initial."]
  fill_in(tab, "Pat ONeil", "2026-02-10", [])
  tab.click("Save")
  expect tally(tab) == ["4 in the ball"]
}

fn suggested_for(tab: BrowserTab, typed: Str) -> List<Text> {
  tab.type("Everyone who invited them", typed)
  tab.texts(css("[role=option]"))
}

test "the form suggests an inviter by any apostrophe, and has them once" {
  set_time_limit(120s)
  tab = open_with(trio)
  tab.click("Edit Ann")
  expect suggested_for(tab, "o‘n") == ["Pat O'Neil"]
  tab.click("Cancel")

  // Cy's entry already has Pat, with the other apostrophe.
  tab.click("Edit Cy")
  expect suggested_for(tab, "n") == ["Ann"]
  tab.type("Everyone who invited them", "Pat OʼNeil,")
  expect tab.count(css("dialog [aria-label^=Remove]")) == 1
  tab.click("Save")
  expect inviters_of(tab, "Cy") == ["Pat O'Neil"]
}

// This is just as the page saved it while it took the two spellings for two people.
const two_pats = """
  \{"title":"Our choir","members":\{
  "ann":\{"name":"Ann","joined":"2026-01-06","invited_by":[],"is_founder":true},
  "bo":\{"name":"Bo","joined":"2026-01-13","invited_by":["Ann"],"is_founder":false},
  "pat o'neil":\{"name":"Pat O'Neil","joined":"2026-01-20","invited_by":["Ann"],"is_founder":false},
  "pat o’neil":\{"name":"Pat O’Neil","joined":"2026-01-27","invited_by":["Bo"],"is_founder":false},
  "cy":\{"name":"Cy","joined":"2026-02-03","invited_by":["Pat O’Neil"],"is_founder":false}}}
  """

test "a record that was saved with both spellings opens with one member for them" {
  set_time_limit(120s)
  tab = open_saved(two_pats)
  expect names_in_table(tab) == ["Cy", "Pat O'Neil", "Bo", "Ann"]
  expect tally(tab) == ["4 in the ball"]
  tab.click("Find Pat O'Neil")
  expect tab.texts(css(".profile dd"))[..3] == ["Jan 20, 2026", "Ann and Bo", "Cy"]
  tab.click("Lift Pat O'Neil out")
  expect aftermath(tab) == ["1 member melts: Cy."]
  tab.click("Put Pat O'Neil back")
  lift(tab, "Bo")
  expect aftermath(tab) == ["Nobody melts."]
}

test "a record that was saved with just a phone's apostrophe opens as it was, and can be edited" {
  set_time_limit(120s)
  tab = open_saved(two_pats.lines().filter(it => not it.contains("O'Neil")).join(""))
  expect names_in_table(tab) == ["Cy", "Pat O’Neil", "Bo", "Ann"]
  expect tally(tab) == ["4 in the ball"]
  tab.click("Find Pat O’Neil")
  expect tab.texts(css(".profile dd"))[..3] == ["Jan 27, 2026", "Bo", "Cy"]
  tab.click("Delete Cy")
  tab.reload()
  expect names_in_table(tab) == ["Pat O’Neil", "Bo", "Ann"]
}

test "a file that was downloaded with both spellings opens with one member for them too" {
  set_time_limit(120s)
  rows = [
    "\u{feff}Name,Joined,Invited by,Founder",
    "Ann,2026-01-06,,yes",
    "Bo,2026-01-13,Ann,",
    "Pat O'Neil,2026-01-20,Ann,",
    "Pat O’Neil,2026-01-27,Bo,",
    "Cy,2026-02-03,Pat O’Neil,",
  ]
  tab = open_still()
  start_with_file(tab, rows.join("\r\n") + "\r\n")
  expect tally(tab) == ["4 in the ball"]
  tab.click("Find Pat O'Neil")
  expect tab.texts(css(".profile dd"))[..3] == ["Jan 20, 2026", "Ann and Bo", "Cy"]
}
