import ./choirs { march, member, roster_of }

test "names are matched whatever their case, and whatever order the members were added in" {
  network =
    Network(roster_of([member("Cy", 3, "bo; ANN"), member("Ann", 1), member("Bo", 2, "Ann")]))
  expect network.people.map(it => it.name) == ["Ann", "Bo", "Cy"]
  expect network.people[1].inviters == [0] and network.people[2].inviters == [1, 0]
  expect network.find("cy") == 2 and network.flags.is_empty()
}

test "an invitation is flagged if it's a day late, from a stranger or from oneself" {
  network =
    Network(roster_of([member("Ann", 1), member("Bo", 1, "Ann; Cy; Dee; Bo"), member("Cy", 2)]))
  expect network.flags == [
    Flag { invited: 1, inviter: "Cy", fault: :late(march(2)) },
    Flag { invited: 1, inviter: "Dee", fault: :unlisted },
    Flag { invited: 1, inviter: "Bo", fault: :own },
  ]
}
