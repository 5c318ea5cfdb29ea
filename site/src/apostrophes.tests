import test_tabs { BrowserTab, css }
import ./visits { fill_in, let_it_draw, open_still, open_with, tally }

with test_tabs

const trio = "Ann,2026-01-06,,yes\nPat O'Neil,2026-01-20,Ann\nCy,2026-02-03,Pat O’Neil"

fn names_in_table(tab: BrowserTab) -> List<Text> { tab.texts(css("tbody .link")) }

test "a phone's apostrophe doesn't make a second person" {
  set_time_limit(120s)
  tab = open_with(trio)
  expect tally(tab) == ["3 in the ball"] and tab.is_visible("Flagged (0)")
  expect tab.texts(css("tbody tr:has([aria-label='Find Cy']) .badge")) == ["Pat O'Neil"]
  tab.click("Lift Pat O'Neil")
  expect tab.texts(css(".aftermath p")) == ["1 member melts: Cy."]
}

test "the table finds a member by any apostrophe" {
  set_time_limit(120s)
  tab = open_with("{trio}\nDi D‘Arcy,2026-02-10,Ann")
  for mark in ["'", "’", "‘", "ʼ"] {
    tab.type("Search", "o{mark}neil")
    let_it_draw()
    expect names_in_table(tab) == ["Cy", "Pat O'Neil"]
    tab.type("Search", "d{mark}arcy")
    let_it_draw()
    expect names_in_table(tab) == ["Di D‘Arcy"]
  }
}

test "a member can't be added again with another apostrophe, but a name with none is new" {
  set_time_limit(120s)
  tab = open_with(trio)
  tab.click("Add a member")
  fill_in(tab, "pat oʼneil", "2026-02-10", ["Ann"])
  tab.click("Save")
  expect tab.texts(css("dialog [role=alert]"))
    == ["Pat O'Neil is already in the record. If this is someone else, add an initial."]
  fill_in(tab, "Pat ONeil", "2026-02-10", [])
  tab.click("Save")
  expect tally(tab) == ["4 in the ball"]
}

fn suggested_for(tab: BrowserTab, typed: Str) -> List<Text> {
  tab.type("Everyone who invited them", typed)
  tab.texts(css("[role=option]"))
}

test "the form suggests an inviter by any apostrophe, and has them once" {
  set_time_limit(120s)
  tab = open_with(trio)
  tab.click("Edit Ann")
  expect suggested_for(tab, "o‘n") == ["Pat O'Neil"]
  tab.click("Cancel")

  // Cy's entry already has Pat, with the other apostrophe.
  tab.click("Edit Cy")
  expect suggested_for(tab, "n") == ["Ann"]
  tab.type("Everyone who invited them", "Pat OʼNeil,")
  expect tab.count(css("dialog [aria-label^=Remove]")) == 1
  tab.click("Save")
  expect tab.texts(css("tbody tr:has([aria-label='Find Cy']) .badge")) == ["Pat O'Neil"]
}

// This is just as the page saved it while it took the two spellings for two people.
const two_pats = """
  \{"title":"Our choir","members":\{
  "ann":\{"name":"Ann","joined":"2026-01-06","invited_by":[],"is_founder":true},
  "bo":\{"name":"Bo","joined":"2026-01-13","invited_by":["Ann"],"is_founder":false},
  "pat o'neil":\{"name":"Pat O'Neil","joined":"2026-01-20","invited_by":["Ann"],"is_founder":false},
  "pat o’neil":\{"name":"Pat O’Neil","joined":"2026-01-27","invited_by":["Bo"],"is_founder":false},
  "cy":\{"name":"Cy","joined":"2026-02-03","invited_by":["Pat O’Neil"],"is_founder":false}}}
  """

fn open_saved(text: Str) -> BrowserTab {
  tab = open_still()
  tab.store(:local, "choir", text)
  tab.reload()
  tab
}

test "a record that was saved with both spellings opens with one member for them" {
  set_time_limit(120s)
  tab = open_saved(two_pats)
  expect names_in_table(tab) == ["Cy", "Pat O'Neil", "Bo", "Ann"]
  expect tally(tab) == ["4 in the ball"]
  tab.click("Find Pat O'Neil")
  expect tab.texts(css(".profile dd"))[..3] == ["Jan 20, 2026", "Ann and Bo", "Cy"]
  tab.click("Lift Pat O'Neil out")
  expect tab.texts(css(".aftermath p")) == ["1 member melts: Cy."]
  tab.click("Put Pat O'Neil back")
  tab.click("Find Bo")
  tab.click("Lift Bo out")
  expect tab.texts(css(".aftermath p")) == ["Nobody melts."]
}

test "a record that was saved with just a phone's apostrophe opens as it was, and can be edited" {
  set_time_limit(120s)
  tab = open_saved(two_pats.lines().filter(it => not it.contains("O'Neil")).join(""))
  expect names_in_table(tab) == ["Cy", "Pat O’Neil", "Bo", "Ann"]
  expect tally(tab) == ["4 in the ball"]
  tab.click("Find Pat O’Neil")
  expect tab.texts(css(".profile dd"))[..3] == ["Jan 27, 2026", "Bo", "Cy"]
  tab.click("Delete Cy")
  tab.reload()
  expect names_in_table(tab) == ["Pat O’Neil", "Bo", "Ann"]
}

test "a file that was downloaded with both spellings opens with one member for them too" {
  set_time_limit(120s)
  rows = [
    "\u{feff}Name,Joined,Invited by,Founder",
    "Ann,2026-01-06,,yes",
    "Bo,2026-01-13,Ann,",
    "Pat O'Neil,2026-01-20,Ann,",
    "Pat O’Neil,2026-01-27,Bo,",
    "Cy,2026-02-03,Pat O’Neil,",
  ]
  tab = open_still()
  tab.add_file("choir.csv", "text/csv", rows.join("\r\n") + "\r\n")
  tab.click("Use your own choir")
  tab.drop_files(css(".drop-zone"), ["choir.csv"])
  tab.click("Start")
  expect tally(tab) == ["4 in the ball"]
  tab.click("Find Pat O'Neil")
  expect tab.texts(css(".profile dd"))[..3] == ["Jan 20, 2026", "Ann and Bo", "Cy"]
}
