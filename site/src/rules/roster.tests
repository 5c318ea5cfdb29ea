import ./choirs { member, roster_of }

expect read_name("  Mary   Ann ") == "Mary Ann"
expect read_name(" ") is none and read_name("Smith, Jo") is none
expect read_names("Ann;; Bo , Cy;") == ["Ann", "Bo", "Cy"]

fn trio() -> Roster {
  roster_of([
    member("Zoë", 1, is_founder: true),
    member("Bo", 1, "Zoë"),
    member("Al", 2, "zoë; Bo; BO"),
  ])
}

test "a name can't be listed twice, however it's typed" {
  var choir = trio()
  expect choir.add(member("ZOE\u{308}", 9)) fails NameTaken { name: "Zoë" }
  expect choir.correct("Al", member("bo", 2)) fails NameTaken { name: "Bo" }
  expect choir == trio()
}

test "an inviter is kept once" { expect trio().find("al")?.invited_by == ["zoë", "Bo"] }

test "invitations follow a change of name" {
  var choir = trio()
  choir.correct("Zoë", member("Zed", 1))
  expect choir.find("Zoë") is none and choir.find("Al")?.invited_by == ["Zed", "Bo"]
}

test "a deleted member's invitations go with them" {
  var choir = trio()
  choir.delete("Zoë")
  expect choir.in_order_of_joining() == [member("Bo", 1), member("Al", 2, "Bo")]
}

test "members are in order of joining, with a founder first on their day" {
  expect trio().in_order_of_joining().map(it => it.name) == ["Zoë", "Bo", "Al"]
}
