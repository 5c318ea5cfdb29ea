import ./choirs { march, member, roster_of }
import ./roster { Member }

// Mo's name is from an old record, and has a no-break space.
fn choir() -> Network {
  mo = Member { name: "Mo\u{a0}Lee", joined: march(4) }
  Network(roster_of([member("Jo", 1), member("Joan", 2), member("Al Jones", 3), mo]))
}

test "part of a name suggests those who could be added, in the alphabet's order" {
  expect suggestions_for(choir(), "j", "Cy", []) == ["Al Jones", "Jo", "Joan"]
  expect suggestions_for(choir(), "j", "Joan", ["jo"]) == ["Al Jones"]
  expect suggestions_for(choir(), each("", " ", "\u{a0}"), "Cy", []) == []
}

test "a whole name is suggested first, even if it has a chip or is the member's own" {
  (own_name, chips) = each(("Cy", List<Text>()), ("Cy", ["Jo"]), (" Jo ", []))
  expect suggestions_for(choir(), "JO", own_name, chips) == ["Jo", "Al Jones", "Joan"]
}

test "each person has one chip, and a member's has their own spelling and spaces" {
  expect chips_for(choir(), ["jo", " The vicar ", "mo  lee", "JO"])
    == ["Jo", "The vicar", "Mo\u{a0}Lee"]
}

test "a member is saved as their entry spells them, and any other chip is read as a cell" {
  expect names_to_save(choir(), ["JO", "Mo\u{a0}Lee", "The  vicar, Di"])
    == ["Jo", "Mo\u{a0}Lee", "The vicar", "Di"]
}

test "saving a chip that wasn't typed doesn't give its flagged invitation to a member" {
  expect names_to_save(choir(), ["Mo Lee"]) == ["Mo Lee"]
}
