// Naming someone's inviters in the form.
import test_tabs { BrowserTab, css, role }
import ./visits { fill_in, let_it_draw, open_still, ranking, start_with, tally }

with test_tabs

const field = "Everyone who invited them"

const jo_and_jones = """
  Ann,2026-01-06,,yes
  Jo,2026-01-13,Ann
  Al Jones,2026-01-13,Ann
  Cy,2026-01-20,Ann
  """

fn inviters_of(tab: BrowserTab, name: Str) -> List<Text> {
  tab.texts(css("tbody tr:has([aria-label='Find {name}']) .badge"))
}

fn enter_inviter(tab: BrowserTab, name: Str, typed: Str) -> List<Text> {
  tab.click("Edit {name}")
  tab.type(field, typed)
  tab.press("enter")
  tab.click("Save")
  inviters_of(tab, name)
}

test "Ben and Enter credits Ben, and not Abena" {
  set_time_limit(120s)
  tab = open_still()
  tab.click("Add a member")
  fill_in(tab, "Uma", "2027-01-05", [])
  tab.type(field, "Ben")
  tab.press("enter")
  tab.press("enter")
  expect not tab.is_visible("Save") and inviters_of(tab, "Uma") == ["Ben"]
  expect tally(tab) == ["55 in the ball"]
  expect ["Ben 1", "Ada 2", "Priya 6", "Abena 4", "Kofi 5"].all(it => ranking(tab).has(it))
}

test "Enter takes a whole name once, part of one as a suggestion, and flags one's own" {
  set_time_limit(120s)
  tab = open_still()
  start_with(tab, jo_and_jones)
  expect enter_inviter(tab, "Cy", "jo") == ["Ann", "Jo"]
  expect enter_inviter(tab, "Cy", "Jo") == ["Ann", "Jo"]
  expect enter_inviter(tab, "Cy", "Jon") == ["Ann", "Jo", "Al Jones"]
  expect enter_inviter(tab, "Jo", "Jo") == ["Ann", "Themselves"]
}
