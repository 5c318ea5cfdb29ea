// Giving a leaving date in the form or a list, and the stop that it makes.
import test_tabs { BrowserTab, css, role }
import ./rules/choirs { with_leavers }
import ./visits { fill_in, let_it_draw, open_still, open_with, refusals, set_leaving_date }

with test_tabs

fn left_in_table(tab: BrowserTab, name: Str) -> Text {
  tab.texts(css("tbody tr:has([aria-label='Find {name}']) > :nth-child(3)"))[0]
}

test "the form sets and clears a leaving date, which the table and the profile give" {
  set_time_limit(120s)
  tab = open_with(with_leavers)
  set_leaving_date(tab, "Flo", "2026-01-27")
  tab.click("Find Flo")
  expect left_in_table(tab, "Flo") == "Jan 27, 2026"
  expect tab.texts(css(".profile dt"))[..2] == ["Joined", "Left"]
  expect tab.texts(css(".profile dd"))[..2] == ["Jan 27, 2026", "Jan 27, 2026"]

  tab.click("Edit Flo")
  expect tab.value("Left on") == "2026-01-27"
  tab.click("Clear the leaving date")
  tab.click("Save")
  expect left_in_table(tab, "Flo") == "" and not tab.texts(css(".profile dt")).has("Left")
  tab.click("Undo")
  expect left_in_table(tab, "Flo") == "Jan 27, 2026"
}

test "a new member may have left already, and a correction keeps the date" {
  set_time_limit(120s)
  tab = open_with(with_leavers)
  tab.click("Add a member")
  fill_in(tab, "Ida", "2026-01-07", ["Ann"])
  tab.type("Left on", "2026-01-08")
  tab.click("Save")
  tab.click("Edit Ida")
  tab.type(role(:field, "Name"), "Ada")
  tab.click("Save")
  tab.reload()
  expect left_in_table(tab, "Ada") == "Jan 8, 2026"
}

test "the table sorts by the leaving date" {
  set_time_limit(120s)
  tab = open_with("{with_leavers}\nAbe,2026-01-07,Ann,,2026-04-01")
  for order in ["Cy Di Ed Abe", "Abe Ed Di Cy"] {
    tab.click(role(:button, "Left"))
    let_it_draw()
    expect tab.texts(css("tbody .link"))[..4].join(" ") == order
  }
}

test "the form refuses a leaving date before the joining date, whichever was moved" {
  set_time_limit(120s)
  tab = open_with(with_leavers)
  saved = tab.stored(:local, "choir")
  (name, field, date) = each(("Gil", "Left on", "2026-02-02"), ("Cy", "Joined on", "2026-02-11"))
  tab.click("Edit {name}")
  tab.type(field, date)
  tab.click("Save")
  expect refusals(tab) == ["The leaving date can't be before the joining date."]
  expect tab.stored(:local, "choir") == saved
}

test "a leaving date that's half typed isn't taken for a blank" {
  set_time_limit(120s)
  tab = open_with(with_leavers)
  saved = tab.stored(:local, "choir")
  (name, key) = each(("Gil", "3"), ("Cy", "backspace"))
  tab.click("Edit {name}")
  tab.press_in("Left on", key)
  tab.click("Save")
  expect refusals(tab) == ["That leaving date can't be read. Correct it, or clear it."]
  expect tab.stored(:local, "choir") == saved

  tab.click("Clear the leaving date")
  tab.click("Save")
  expect not tab.is_visible("Left on") and left_in_table(tab, name) == ""
}

test "a form that was left open doesn't erase a leaving date from another tab" {
  set_time_limit(120s)
  (one, other) = (open_with(with_leavers), open_still())
  one.click("Edit Gil")
  set_leaving_date(other, "Gil", "2026-02-17")
  one.click("Save")
  expect refusals(one)
    == ["Gil's entry has changed in another tab, so this wasn't saved. Cancel, and edit it afresh."]
  one.click("Cancel")
  expect left_in_table(one, "Gil") == "Feb 17, 2026" and one.is_disabled("Undo")
}

test "the dialog says where a leaving date goes, and names the line of one that it refuses" {
  set_time_limit(120s)
  tab = open_with("{with_leavers}\nJo,2026-03-10,Ann,,soon")
  expect refusals(tab)
    == ["Line 10: Jo's leaving date has to be blank, or written like 2026-03-14."]
  expect tab.has_text(css("dialog"), "headed Left, or in the fifth if there are no headings")
  tab.type("Its members", tab.texts(css("dialog code")).join("\n"))
  expect tab.count(css("dialog .warning")) == 0
  tab.click("Start")
  expect left_in_table(tab, "Bo") == "Mar 10, 2026"
}

test "each day of joining or leaving is a stop, where the roll says who leaves" {
  set_time_limit(120s)
  tab = open_with(with_leavers)
  expect tab.attribute("Date", "max") == "7"
  for stop, (date, news) in [
    ("Jan 6", "Ann gets the ball rolling."),
    ("Jan 13", "Bo and Cy join."),
    ("Jan 20", "Di and Ed join."),
    ("Jan 27", "Flo joins, invited by Di."),
    ("Feb 3", "Gil joins, invited by Cy."),
    ("Feb 10", "Cy leaves."),
    ("Mar 3", "Di leaves."),
    ("Mar 10", "Hal joins, invited by Cy. Ed leaves."),
  ] {
    tab.type("Date", "{stop}")
    expect tab.texts(css(".tally .date")) == ["{date}, 2026"] and tab.texts(css(".news")) == [news]
  }

  for name in ["Ann", "Gil"] { set_leaving_date(tab, name, "9999-12-31") }
  expect tab.attribute("Date", "max") == "8" and tab.texts(css(".news")) == ["Ann and Gil leave."]
}
