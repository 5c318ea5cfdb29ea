import json
import test_tabs { BrowserTab, css }
import ./rules/choirs { member, roster_of }
import ./visits {
  aftermath, download, drop_file, fill_in, let_it_draw, open_saved, open_still, open_with, ranking,
  start_with, start_with_file, tally,
}

with test_tabs

const trio = "Ann, 2026-01-06\nBo, 2026-01-20, Ann\nCy, 9999-12-31, Bo"

test "a choir can be built from nothing, and every view works on the way" {
  set_time_limit(120s)
  tab = open_with("")
  tab.click("Lumps")
  let_it_draw()
  tab.click("Add the founder")
  fill_in(tab, "Ann", "2026-01-06", [])
  tab.click("Save")
  let_it_draw()
  expect tally(tab) == ["1 in the ball"]

  // An inviter who is typed and never entered still counts.
  tab.click("Add a member")
  fill_in(tab, "Bo", "2026-01-06", [])
  tab.type("Everyone who invited them", "Ann")
  tab.click("Save")
  tab.click("Slice")
  let_it_draw()
  expect ranking(tab) == ["Ann 1"]
}

test "a pasted list starts afresh, and downloads as it was given" {
  set_time_limit(120s)
  tab = open_still()
  tab.click("Lift Dot")
  start_with(tab, trio.replace("Cy", "Dot"))
  expect tally(tab) == ["3 in the ball"] and ranking(tab) == ["Bo 1", "Ann 2"]

  tab.click("More")
  tab.click("Rename the choir")
  tab.type("What it's called", "The Larks")
  tab.click("Save")
  file = download(tab)
  expect file.name == "The Larks.csv"
  expect file.text()
    .ends_with("Ann,2026-01-06,,yes,\r\nBo,2026-01-20,Ann,,\r\nDot,9999-12-31,Bo,,\r\n")
}

test "a list with a mistake replaces nothing, and a dropped file can take its place" {
  set_time_limit(120s)
  tab = open_with("Ann, last May")
  expect tab.is_visible("Line 1: Ann needs a date that's written like 2026-03-14.")
  expect tab.stored(:local, "choir") is none
  drop_file(tab, trio)
  tab.click("Discard")
  tab.click("Start")
  expect tally(tab) == ["3 in the ball"]
}

test "a press of Escape doesn't throw away a list that's been typed" {
  set_time_limit(120s)
  tab = open_still()
  tab.click("Use your own choir")
  tab.type("Its members", trio)
  for _ in 0..4 { tab.press("escape") }
  expect tab.is_visible("Its members") and tab.value("Its members") == trio
}

type Mishap = escape | cancel | file

fn Mishap.befall(self, tab: BrowserTab) {
  match self {
    :escape => tab.press("escape")
    :cancel => tab.click("Cancel")
    :file => drop_file(tab, "Zoe,2026-01-06")
  }

  let_it_draw()
}

test "a list that was typed or opened is only discarded after a yes" {
  set_time_limit(120s)
  tab = open_still()
  is_typed = each(true, false)
  for mishap in Mishap.all {
    tab.click("Use your own choir")
    if is_typed { tab.type("Its members", trio) } else { drop_file(tab, trio) }
    mishap.befall(tab)
    expect tab.is_visible("Discard this list?")
    tab.click("Keep it")
    expect tab.value("Its members") == trio

    mishap.befall(tab)
    tab.click("Discard")
    expect tab.is_visible("Its members") == (mishap == :file)
  }

  expect tab.value("Its members") == "Zoe,2026-01-06"
}

test "the dialog says so before it leaves out a second column of inviters" {
  set_time_limit(120s)
  tab = open_still()
  tab.click("Use your own choir")
  rows = "\nAnn,2026-01-06,,\nBo,2026-01-20,Ann,\nCy,2026-02-03,Bo,Ann"
  for (heading, column) in [
    ("", "column 4"),
    ("Invited by", "column 4 (Invited by)"),
    ("Also invited by", "column 4 (Also invited by)"),
  ] {
    tab.type("Its members", "Name,Joined,Invited by,{heading}{rows}")
    expect tab.texts(css("dialog .warning b")) == ["This leaves out {column}."]
  }

  tab.type("Its members", "Name,Joined,Invited by,{rows.replace("Bo,Ann", "Bo; Ann,")}")
  expect tab.count(css("dialog .warning")) == 0
}

test "a record of one's own is only replaced after a question, and Undo brings it back" {
  set_time_limit(120s)
  tab = open_with(trio)
  for (answer, count) in [("Cancel", 3), ("Replace", 54)] {
    tab.click("More")
    tab.click("Go back to the sample")
    tab.click(answer)
    expect tally(tab) == ["{count} in the ball"]
  }

  tab.click("Undo")
  expect tally(tab) == ["3 in the ball"]
}

test "the question before replacing a record says all that would stop Undo from bringing it back" {
  set_time_limit(120s)
  tab = open_with(trio)
  start_with(tab, "")
  for limit in ["leave this page", "make 100 more changes", "change the record in another tab"] {
    expect tab.texts(css("dialog")).any(it => it.contains(limit))
  }
}

fn without_route(tab: BrowserTab) -> List<Text> {
  tab.click("Flagged (0)")
  tab.texts(css(".loose"))
}

const first_night = "Miriam,2026-01-06\nAlan,2026-01-06\nBo,2026-01-13,Miriam\nCy,2026-01-20,Bo"

test "someone who walked in on the first night isn't taken for the founder" {
  set_time_limit(120s)
  tab = open_with(first_night)
  expect tally(tab) == ["3 in the ball"] and ranking(tab) == ["Bo 1", "Miriam 2"]
  expect without_route(tab) == ["No route in: Alan."]
}

test "a marked founder is the only one, wherever they're listed" {
  set_time_limit(120s)
  tab = open_with(first_night.replace("Alan,2026-01-06", "Alan,2026-01-06,,yes"))
  expect tally(tab) == ["1 in the ball"]
  expect without_route(tab) == ["No route in: Miriam, Bo and Cy."]
}

test "the founder is still the founder in a downloaded file" {
  set_time_limit(120s)
  tab = open_with("Walt,2026-02-03\nZoe,2026-01-06\nAbe,2026-01-06\nBo,2026-01-13,Zoe")
  expect tally(tab) == ["2 in the ball"] and without_route(tab) == ["No route in: Abe and Walt."]

  start_with_file(tab, download(tab).body)
  tab.click("Replace")
  expect tally(tab) == ["2 in the ball"] and without_route(tab) == ["No route in: Abe and Walt."]
}

test "someone whose invitation is on a later row isn't taken for the founder" {
  set_time_limit(120s)
  tab = open_with("Tom,2026-01-06\nMiriam,2026-01-06\nAlan,2026-01-06\ntom,2026-01-06,Miriam")
  expect tally(tab) == ["2 in the ball"] and ranking(tab) == ["Miriam 1"]
  expect without_route(tab) == ["No route in: Alan."]
}

test "an invitation from a later joiner doesn't take the founder's crown away" {
  set_time_limit(120s)
  tab = open_with("Ann,2026-01-06,Bo\nBo,2026-01-20,Ann\nCy,2026-02-03,\nDi,2026-02-10,Bo")
  expect tally(tab) == ["3 in the ball"] and ranking(tab) == ["Bo 1", "Ann 2"]
  expect tab.texts(css("tbody tr:has(.badge.warning) .link")) == ["Ann"]
  expect tab.texts(css(".verdict .who")) == ["Bo"]
  tab.click("Flagged (1)")
  expect tab.texts(css(".flags li"))
    == ["Bo gets no credit for Ann. Ann joined on Jan 6, 2026, and Bo not until Jan 20, 2026."]
  expect tab.texts(css(".loose")) == ["No route in: Cy."]
}

test "nor does one from a stranger or from oneself, which is still flagged" {
  set_time_limit(120s)
  tab = open_with("Ann,2026-01-06,{each("The vicar", "Ann")}\nBo,2026-01-20,Ann")
  expect tally(tab) == ["2 in the ball"] and ranking(tab) == ["Ann 1"]
  expect tab.is_visible("Flagged (1)")
}

test "a flagged invitation doesn't lose anyone a tie on the first day" {
  set_time_limit(120s)
  (pair, ann, cy) = ("Bo,2026-01-06,Zed\nZed,2026-01-06,Cy", "Ann,2026-01-06,", "Cy,2026-02-03,Bo")
  (list, founder, count, loose) = each(
    ("{pair}\n{ann}\n{cy}", "Zed", 3, "Ann"),
    ("{ann}\n{pair}\n{cy}", "Ann", 1, "Bo, Zed and Cy"),
  )
  tab = open_with(list)
  expect tab.texts(css("tbody tr:has(.badge.warning) .link")) == [founder]
  expect tally(tab) == ["{count} in the ball"]
  tab.click("Flagged (1)")
  expect tab.texts(css(".loose")) == ["No route in: {loose}."]
}

test "a saved record keeps its founder, even one whom its list wouldn't give" {
  set_time_limit(120s)
  saved = roster_of([member("Miriam", 1), member("Alan", 1, is_founder: true)])
  tab = open_saved(json.encode(saved))
  expect without_route(tab) == ["No route in: Miriam."]
}

test "a saved inviter whose name has a no-break space is still found after an edit" {
  set_time_limit(120s)
  saved = roster_of([member("Ann Lee", 1, is_founder: true), member("Bo", 2, "Ann Lee")])
  tab = open_saved(json.encode(saved).replace("n L", "n\u{a0}L").replace("n l", "n\u{a0}l"))
  tab.click("Edit Bo")
  tab.type("Joined on", "2025-03-03")
  tab.click("Save")
  expect tab.texts(css(".tally p")) == ["Mar 3, 2025", "2 in the ball"]
}

test "the dialog says who'll be the founder, and its example marks one" {
  set_time_limit(120s)
  tab = open_still()
  tab.click("Use your own choir")
  expect tab.has_text(
    css("dialog"),
    "The founder is the earliest joiner with no invitation that carries credit",
  )
  example = tab.texts(css("dialog code"))[0]
  tab.type("Its members", "Walt,2020-01-01\n{example}")
  tab.click("Start")
  expect without_route(tab) == ["No route in: Walt."]
}

test "each kind of faulty invitation is flagged in the list and the table, and lets nobody in" {
  set_time_limit(120s)
  tab = open_with("Cy,2026-01-20,ANN\nBo,2026-01-13,cy; Dee; bo\nAnn,2026-01-06")
  expect tally(tab) == ["2 in the ball"] and ranking(tab) == ["Ann 1"]
  tab.click("Flagged (3)")
  expect tab.texts(css(".flags li")) == [
    "Cy gets no credit for Bo. Bo joined on Jan 13, 2026, and Cy not until Jan 20, 2026.",
    "Dee gets no credit for Bo. Dee isn't in the record.",
    "bo gets no credit for Bo. People can't invite themselves.",
  ]
  expect tab.texts(css("tbody .badge.danger"))
    == ["cy, who joined later", "Dee, who isn't listed", "Themselves"]
}

test "two founders are ranked apart, and neither melts without the other" {
  set_time_limit(120s)
  tab = open_with(
    "Ann,2026-01-06,,yes\nBo,2026-01-07,Ann,yes\nCy,2026-01-08,Bo\nDi,2026-01-09,Cy\nEd,2026-01-09,Ann"
  )
  expect ranking(tab) == ["Cy 1", "Bo 2", "Ann 1"] and tab.texts(css(".verdict .who")) == ["Cy"]
  tab.click("Lift Ann")
  expect aftermath(tab) == ["1 member melts: Ed."]
}
