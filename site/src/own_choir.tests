// The dialog that starts a choir of one's own, and replacing the record with it.
import test_tabs { BrowserTab, css }
import ./visits {
  download, drop_file, fill_in, let_it_draw, open_still, open_with, ranking, start_with, tally,
}

with test_tabs

const trio = "Ann, 2026-01-06\nBo, 2026-01-20, Ann\nCy, 9999-12-31, Bo"

test "a choir can be built from nothing, and every view works on the way" {
  set_time_limit(120s)
  tab = open_with("")
  tab.click("Lumps")
  let_it_draw()
  tab.click("Add the founder")
  fill_in(tab, "Ann", "2026-01-06", [])
  tab.click("Save")
  let_it_draw()
  expect tally(tab) == ["1 in the ball"]

  // An inviter who is typed and never entered still counts.
  tab.click("Add a member")
  fill_in(tab, "Bo", "2026-01-06", [])
  tab.type("Everyone who invited them", "Ann")
  tab.click("Save")
  tab.click("Slice")
  let_it_draw()
  expect ranking(tab) == ["Ann 1"]
}

test "a pasted list starts afresh, and downloads as it was given" {
  set_time_limit(120s)
  tab = open_still()
  tab.click("Lift Dot")
  start_with(tab, trio.replace("Cy", "Dot"))
  expect tally(tab) == ["3 in the ball"] and ranking(tab) == ["Bo 1", "Ann 2"]

  tab.click("More")
  tab.click("Rename the choir")
  tab.type("What it's called", "The Larks")
  tab.click("Save")
  file = download(tab)
  expect file.name == "The Larks.csv"
  expect file.text()
    .ends_with("Ann,2026-01-06,,yes,\r\nBo,2026-01-20,Ann,,\r\nDot,9999-12-31,Bo,,\r\n")
}

test "a list with a mistake replaces nothing, and a dropped file can take its place" {
  set_time_limit(120s)
  tab = open_with("Ann, last May")
  expect tab.is_visible("Line 1: Ann needs a date that's written like 2026-03-14.")
  expect tab.stored(:local, "choir") is none
  drop_file(tab, trio)
  tab.click("Discard")
  tab.click("Start")
  expect tally(tab) == ["3 in the ball"]
}

test "a press of Escape doesn't throw away a list that's been typed" {
  set_time_limit(120s)
  tab = open_still()
  tab.click("Use your own choir")
  tab.type("Its members", trio)
  for _ in 0..4 { tab.press("escape") }
  expect tab.is_visible("Its members") and tab.value("Its members") == trio
}

type Mishap = escape | cancel | file

fn Mishap.befall(self, tab: BrowserTab) {
  match self {
    :escape => tab.press("escape")
    :cancel => tab.click("Cancel")
    :file => drop_file(tab, "Zoe,2026-01-06")
  }

  let_it_draw()
}

test "a list that was typed or opened is only discarded after a yes" {
  set_time_limit(120s)
  tab = open_still()
  is_typed = each(true, false)
  for mishap in Mishap.all {
    tab.click("Use your own choir")
    if is_typed { tab.type("Its members", trio) } else { drop_file(tab, trio) }
    mishap.befall(tab)
    expect tab.is_visible("Discard this list?")
    tab.click("Keep it")
    expect tab.value("Its members") == trio

    mishap.befall(tab)
    tab.click("Discard")
    expect tab.is_visible("Its members") == (mishap == :file)
  }

  expect tab.value("Its members") == "Zoe,2026-01-06"
}

test "the dialog says so before it leaves out a second column of inviters" {
  set_time_limit(120s)
  tab = open_still()
  tab.click("Use your own choir")
  rows = "\nAnn,2026-01-06,,\nBo,2026-01-20,Ann,\nCy,2026-02-03,Bo,Ann"
  for (heading, column) in [
    ("", "column 4"),
    ("Invited by", "column 4 (Invited by)"),
    ("Also invited by", "column 4 (Also invited by)"),
  ] {
    tab.type("Its members", "Name,Joined,Invited by,{heading}{rows}")
    expect tab.texts(css("dialog .warning b")) == ["This leaves out {column}."]
  }

  tab.type("Its members", "Name,Joined,Invited by,{rows.replace("Bo,Ann", "Bo; Ann,")}")
  expect tab.count(css("dialog .warning")) == 0
}

test "a record of one's own is only replaced after a question, and Undo brings it back" {
  set_time_limit(120s)
  tab = open_with(trio)
  for (answer, count) in [("Cancel", 3), ("Replace", 54)] {
    tab.click("More")
    tab.click("Go back to the sample")
    tab.click(answer)
    expect tally(tab) == ["{count} in the ball"]
  }

  tab.click("Undo")
  expect tally(tab) == ["3 in the ball"]
}

test "the question before replacing a record says all that would stop Undo from bringing it back" {
  set_time_limit(120s)
  tab = open_with(trio)
  start_with(tab, "")
  for limit in ["leave this page", "make 100 more changes", "change the record in another tab"] {
    expect tab.texts(css("dialog")).any(it => it.contains(limit))
  }
}
