// Adding, correcting and deleting members, with Undo and in two tabs.
import test_tabs { BrowserTab, css, role }
import ./visits {
  fill_in, inviters_of, let_it_draw, open_saved, open_still, ranking, refusals, start_with, tally,
}

with test_tabs

test "a new member counts once, and is still there after a reload" {
  set_time_limit(120s)
  tab = open_still()
  tab.click("Add a member")
  fill_in(tab, "Uma", "2027-01-05", ["Alba", "joel", "Joel"])
  tab.click("Save")
  tab.reload()
  expect tally(tab) == ["55 in the ball"] and ranking(tab)[..2] == ["Dot 13", "Ines 12"]
  expect inviters_of(tab, "Uma") == ["Alba", "Joel"]
}

test "a name that's taken or blank is refused, and an abandoned form leaves nothing" {
  set_time_limit(120s)
  tab = open_still()
  tab.click("Add a member")
  fill_in(tab, " dot ", "2027-01-05", [])
  tab.click("Save")
  expect tab.is_visible("Dot is already in the record. If this is someone else, add an initial.")
  fill_in(tab, " ", "2027-01-05", [])
  tab.click("Save")
  expect tab.is_visible("Give a date, and a name that has no comma or semicolon.")
  tab.click("Cancel")
  expect tab.is_disabled("Undo")
  tab.click("Add a member")
  expect tab.value(role(:field, "Name")) == ""
}

test "someone who is renamed keeps their followers" {
  set_time_limit(120s)
  tab = open_still()
  tab.click(css(".ranking .name", text: "Dot"))
  tab.click("Edit")
  tab.type(role(:field, "Name"), "Dorothy")
  tab.click("Save")
  expect ranking(tab)[0] == "Dorothy 12"
}

test "the same person stays lifted when an earlier member is added" {
  set_time_limit(120s)
  tab = open_still()
  tab.click("Lift Dot")
  tab.click("Add a member")
  fill_in(tab, "Abe", "2023-09-13", ["Miriam"])
  tab.click("Save")
  expect tab.is_visible("Without Dot") and tally(tab) == ["42 in the ball", "12 melted"]
}

fn rename(tab: BrowserTab, name: Str, new_name: Str) {
  tab.click("Edit {name}")
  tab.type(role(:field, "Name"), new_name)
  tab.click("Save")
  let_it_draw()
}

test "someone stays lifted and picked when they're renamed, by Undo or another tab too" {
  set_time_limit(120s)
  (tab, other) = (open_still(), open_still())
  tab.click("Lift Tess")
  tab.click("Find Tess")
  lifted: List<Text> = ["52 in the ball", "1 melted"]
  rename(tab, "Tess", "Tessa")
  expect tally(tab) == lifted and tab.texts(css(".profile h2")) == ["Tessa"]
  tab.click("Undo")
  expect tally(tab) == lifted and tab.texts(css(".profile h2")) == ["Tess"]
  let_it_draw()
  rename(other, "Tess", "Teresa")
  expect tally(tab) == lifted and tab.texts(css(".profile h2")) == ["Teresa"]
}

test "a newcomer isn't lifted for having the name of someone who was" {
  set_time_limit(120s)
  tab = open_still()
  tab.click("Lift Tess")
  tab.click("Delete Tess")
  tab.click("Add a member")
  fill_in(tab, "Tess", "2027-01-05", ["Dot"])
  tab.click("Save")
  expect tally(tab) == ["53 in the ball"]
}

test "the date that was picked is kept when an earlier member is added" {
  set_time_limit(120s)
  tab = open_still()
  tab.type("Date", "5")
  expect tab.texts(css(".tally p")) == ["Nov 21, 2023", "7 in the ball"]
  tab.click("Add a member")
  fill_in(tab, "Abe", "2023-09-13", ["Miriam"])
  tab.click("Save")
  expect tab.texts(css(".tally p")) == ["Nov 21, 2023", "8 in the ball"]
}

test "whoever comes or goes, the ball has just those who had joined by the date that was picked" {
  set_time_limit(120s)
  tab = open_still()
  days = [10, 12, 14, 16, 18]
  start_with(tab, days.map(it => "P{it},2026-01-{it},,yes").join("\n"))
  tab.type("Date", "2")
  for deleted in days {
    tab.click("Delete P{deleted}")
    let_it_draw()
    left = days.filter(it => it != deleted and it <= 14)
    expect tab.texts(css(".tally p"))
      == ["Jan {left[left.size - 1]}, 2026", "{left.size} in the ball"]
    tab.click("Undo")
    expect tab.texts(css(".tally p")) == ["Jan 14, 2026", "3 in the ball"]
  }
}

test "a deletion can be undone and redone, even of the person who is picked" {
  set_time_limit(120s)
  tab = open_still()
  tab.click("Find Faye")
  tab.double_click("Delete Faye")
  let_it_draw()
  expect tally(tab) == ["52 in the ball"] and not tab.is_visible("Lift Faye out")
  tab.click("Undo")
  expect tally(tab) == ["54 in the ball"] and tab.is_visible("Lift Faye out")
  tab.click("Redo")
  expect ranking(tab)[0] == "Dot 10"
}

test "two tabs keep each other's changes, and can't undo them" {
  set_time_limit(120s)
  (one, other) = (open_still(), open_still())
  one.click("Delete Sol")
  one.click("Add a member")
  fill_in(one, "Uma", "2027-01-05", ["Dot"])
  other.click("Delete Milo")
  one.click("Save")
  let_it_draw()
  expect tally(one) == ["53 in the ball"] and tally(other) == ["53 in the ball"]
  expect other.is_disabled("Undo")
}

test "a form that was left open doesn't erase an invitation from another tab" {
  set_time_limit(120s)
  (one, other) = (open_still(), open_still())
  one.click("Edit Sol")
  other.click("Edit Sol")
  other.type("Everyone who invited them", "Dot,")
  other.click("Save")
  one.type("Joined on", "2026-11-11")
  one.click("Save")
  let_it_draw()
  expect inviters_of(other, "Sol") == ["Tess", "Dot"]
  expect refusals(one)
    == ["Sol's entry has changed in another tab, so this wasn't saved. Cancel, and edit it afresh."]
}

test "a form that was left open doesn't list someone twice who was renamed in another tab" {
  set_time_limit(120s)
  (one, other) = (open_still(), open_still())
  one.click("Edit Sol")
  other.click("Edit Sol")
  other.type(role(:field, "Name"), "Solveig")
  other.click("Save")
  one.click("Save")
  let_it_draw()
  expect tally(other) == ["54 in the ball"] and other.is_visible("Find Solveig")
}

test "a form that was left open doesn't take back a title from another tab" {
  set_time_limit(120s)
  (one, other) = (open_still(), open_still())
  for tab in [one, other] {
    tab.click("More")
    tab.click("Rename the choir")
  }

  other.type("What it's called", "The Larks")
  other.click("Save")
  one.click("Save")
  let_it_draw()
  expect other.texts(css(".ledger h2")) == ["The Larks"]
}

test "a damaged record is reported" {
  set_time_limit(120s)
  tab = open_saved("nonsense")
  expect tab.is_visible("The saved record couldn't be read, so this is the sample.")
}
