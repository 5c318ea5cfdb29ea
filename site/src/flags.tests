// Invitations that carry no credit, and how the page shows them.
import test_tabs { css }
import ./visits { fill_in, open_still, open_with, ranking, tally }

with test_tabs

test "late invitations are flagged, and those with no route are named" {
  set_time_limit(120s)
  tab = open_still()
  tab.click("Flagged (2)")
  expect tab.texts(css(".flags li")) == [
    "Zara gets no credit for Nell. Nell joined on Apr 1, 2025, and Zara not until Oct 7, 2025.",
    "Lucy gets no credit for Ivo. Ivo joined on Jan 27, 2026, and Lucy not until Apr 14, 2026.",
  ]
  expect tab.texts(css(".loose")) == ["No route in: Walt, Gus and Ivo."]
}

test "each kind of faulty invitation is flagged in the list and the table, and lets nobody in" {
  set_time_limit(120s)
  tab = open_with("Cy,2026-01-20,ANN\nBo,2026-01-13,cy; Dee; bo\nAnn,2026-01-06")
  expect tally(tab) == ["2 in the ball"] and ranking(tab) == ["Ann 1"]
  tab.click("Flagged (3)")
  expect tab.texts(css(".flags li")) == [
    "Cy gets no credit for Bo. Bo joined on Jan 13, 2026, and Cy not until Jan 20, 2026.",
    "Dee gets no credit for Bo. Dee isn't in the record.",
    "bo gets no credit for Bo. People can't invite themselves.",
  ]
  expect tab.texts(css("tbody .badge.danger"))
    == ["cy, who joined later", "Dee, who isn't listed", "Themselves"]
}

test "the form warns of a late invitation, which then carries no credit" {
  set_time_limit(120s)
  tab = open_still()
  tab.click("Add a member")
  fill_in(tab, "Uma", "2026-11-30", ["Milo"])
  expect tab.is_visible(
    "Milo gets no credit for Uma. Uma joined on Nov 30, 2026, and Milo not until Dec 1, 2026."
  )
  tab.click("Save")
  expect tally(tab) == ["54 in the ball"] and tab.is_visible("Milo, who joined later")

  tab.click("Edit Uma")
  tab.type("Joined on", "2026-12-01")
  tab.click("Save")
  expect tally(tab) == ["55 in the ball"] and tab.is_visible("Flagged (2)")
}
