// Naming someone's inviters in the form.
import json
import test_tabs { BrowserTab, css, role }
import ./rules/choirs { march, member, roster_of }
import ./rules/roster { Member, Name, Roster }
import ./rules/sheet
import ./visits { fill_in, inviters_of, open_saved, open_still, open_with, ranking, tally }

with test_tabs

const field = "Everyone who invited them"

const jo_and_jones = """
  Ann,2026-01-06,,yes
  Jo,2026-01-13,Ann
  Al Jones,2026-01-13,Ann
  Cy,2026-01-20,Ann
  """

fn enter_inviter(tab: BrowserTab, name: Str, typed: Str) -> List<Text> {
  tab.click("Edit {name}")
  tab.type(field, typed)
  tab.press("enter")
  tab.click("Save")
  inviters_of(tab, name)
}

test "Ben and Enter credits Ben, and not Abena" {
  set_time_limit(120s)
  (typed, presses) = each(("Ben", 2), ("Ben,", 1))
  tab = open_still()
  tab.click("Add a member")
  fill_in(tab, "Uma", "2027-01-05", [])
  tab.type(field, typed)
  for _ in 0..presses { tab.press("enter") }
  expect not tab.is_visible("Save") and inviters_of(tab, "Uma") == ["Ben"]
  expect tally(tab) == ["55 in the ball"]
  expect ["Ben 1", "Ada 2", "Priya 6", "Abena 4", "Kofi 5"].all(it => ranking(tab).has(it))
}

test "Enter takes a whole name once, part of one as a suggestion, and flags one's own" {
  set_time_limit(120s)
  tab = open_with(jo_and_jones)
  expect enter_inviter(tab, "Cy", "jo") == ["Ann", "Jo"]
  expect enter_inviter(tab, "Cy", "Jo") == ["Ann", "Jo"]
  expect enter_inviter(tab, "Cy", "Jon") == ["Ann", "Jo", "Al Jones"]
  expect enter_inviter(tab, "Jo", "Jo") == ["Ann", "Themselves"]
}

test "Enter in the empty field saves the form, and adds nobody" {
  set_time_limit(120s)
  tab = open_still()
  tab.click("Edit Milo")
  tab.click(field)
  expect tab.is_visible("Save")
  tab.press("enter")
  expect not tab.is_visible("Save") and inviters_of(tab, "Milo") == ["Jonas", "Rosa"]
}

// Each member's name, and a way to type it. An old record may have any kind of space in one.
const spellings: List<(Name, Text)> = [
  ("Jo", "Jo"),
  ("René", "RENÉ "),
  ("Pat O'Neil", " pat  o’neil"),
  ("Mo\u{a0}Lee", "Mo Lee"),
]

// These have every spelling in their names, come first in the alphabet, and are more than can be
// suggested.
fn lookalikes() -> List<Member> {
  everything = spellings.map(it => it.1).join(" ")
  List.filled_by(51, it => Member { name: Name("A{it} {everything}"), joined: march(1) })
}

// What the person whose name is typed is to the member in the form.
type Standing = stranger | inviter | oneself | newcomer
type Ending = enter | tab | comma | save

test "a whole name gives that member and nobody else, however it's spelled or ended" {
  set_time_limit(120s)
  standing = each(Standing.all)
  tab = open_still()
  for (name, typed) in spellings {
    var members = lookalikes()
    if standing != :newcomer { members.push(Member { name, joined: march(2) }) }
    invited_by: List<Name> = if standing == :inviter { [name] } else { [] }
    members.push(Member { name: "Cy", joined: march(3), invited_by })

    // The form gives a name plain spaces.
    own = name.replace("\u{a0}", " ")
    expected: (Text, Text) = if standing is :oneself | :newcomer {
      (own, own)
    } else {
      (name, "Cy")
    }

    for ending in Ending.all {
      tab.store(:local, "choir", json.encode(roster_of(members)))
      match standing {
        :stranger | :inviter => tab.click("Edit Cy")
        :oneself => tab.click(css("[aria-label=\"Edit {name}\"]"))
        :newcomer => {
          tab.click("Add a member")
          tab.type(role(:field, "Name"), name)
        }
      }

      tab.type(field, if ending == :comma { "{typed}," } else { typed })
      if ending is :enter | :tab { tab.press(ending.name) }
      tab.click("Save")
      expect saved_invitations(tab) == [expected]
    }
  }
}

// Each invitation in the saved record, as the names of the members who sent it and got it.
fn saved_invitations(tab: BrowserTab) -> List<(Text, Text)> {
  choir = json.decode<Roster>(tab.stored(:local, "choir") else panic("it was stored"))
  choir.members.values().flat_map(invited => {
    invited.invited_by.map(it => (choir.find(it)?.name else "nobody", invited.name))
  })
}

// The ways to leave the field with no name in it, and the inviter that each adds.
table Emptying     | added: List<Text> {
  clicking_in      | []
  erasing          | []
  comma            | ["Jo"]
  enter            | ["Jo"]
  pasting          | ["Jo"]
  tabbing_back     | ["Jo"]
  arrow_to_another | ["Al Jones"]
  click_on_another | ["Al Jones"]
}

fn empty_the_field(tab: BrowserTab, way: Emptying) {
  tab.click(field)
  if way is not :clicking_in | :pasting { tab.type(field, "Jo") }
  match way {
    :clicking_in => {}
    :erasing => for _ in 0..2 { tab.press("backspace") }
    :comma => tab.press(",")
    :enter => tab.press("enter")
    :pasting => tab.paste(field, "Jo,")
    :tabbing_back => for key in ["tab", "shift+tab"] { tab.press(key) }
    :arrow_to_another => for key in ["down", "enter"] { tab.press(key) }
    :click_on_another => tab.click(role(:option, "Al Jones"))
  }
}

test "Enter adds nobody when the field has no name, however it came to have none" {
  set_time_limit(120s)
  spaces = each("", " ", "\u{a0} ")
  tab = open_still()
  for way in Emptying.all {
    tab.store(:local, "choir", json.encode(sheet.read(jo_and_jones, "")))
    tab.click("Edit Cy")
    empty_the_field(tab, way)
    if not spaces.is_empty() { tab.type(field, spaces) }
    tab.press("enter")

    // Enter only has to save the form if the field is quite empty.
    if not spaces.is_empty() and tab.is_visible("Save") { tab.click("Save") }
    expect inviters_of(tab, "Cy") == ["Ann"] + way.added and not tab.is_visible("Save")
  }
}

test "a saved inviter whose name has a no-break space is still found after an edit" {
  set_time_limit(120s)
  saved = roster_of([member("Ann Lee", 1, is_founder: true), member("Bo", 2, "Ann Lee")])
  tab = open_saved(json.encode(saved).replace("n L", "n\u{a0}L").replace("n l", "n\u{a0}l"))
  tab.click("Edit Bo")
  tab.type("Joined on", "2025-03-03")
  tab.click("Save")
  expect tab.texts(css(".tally p")) == ["Mar 3, 2025", "2 in the ball"]
}
