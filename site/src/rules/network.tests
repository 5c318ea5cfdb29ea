import ./choirs { Entry, Mention, first_entries, march, member, roster_of }

test "names are matched whatever their case, and whatever order the members were added in" {
  network =
    Network(roster_of([member("Cy", 3, "bo; ANN"), member("Ann", 1), member("Bo", 2, "Ann")]))
  expect network.people.map(it => it.name) == ["Ann", "Bo", "Cy"]
  expect network.people[1].inviters == [0] and network.people[2].inviters == [1, 0]
  expect network.find("cy") == 2 and network.flags.is_empty()
}

test "an invitation is flagged if it's a day late, from a stranger or from oneself" {
  network =
    Network(roster_of([member("Ann", 1), member("Bo", 1, "Ann; Cy; Dee; Bo"), member("Cy", 2)]))
  expect network.flags == [
    Flag { invited: 1, inviter: "Cy", fault: :late(march(2)) },
    Flag { invited: 1, inviter: "Dee", fault: :unlisted },
    Flag { invited: 1, inviter: "Bo", fault: :own },
  ]
}

// By day, with founders first, and then by name, which is the order of `who`.
fn in_order(entries: [Entry]) -> List<Entry> {
  var ordered = List<Entry>()
  for day in 1..=3 {
    for is_founder in [true, false] {
      ordered += entries
        .filter(it => it.day() == day and it.is_founder() == is_founder)
        .sorted_by(it => it.who())
    }
  }

  ordered
}

fn network_of(entries: [Entry]) -> Network { Network(roster_of(entries.map(it => it.member()))) }

test "any record gives each member one place, with their own dates, mark and inviters" (
  written: List<Entry>,
  sought: Mention,
) {
  entries = first_entries(written)
  (network, expected) = (network_of(entries), in_order(entries))
  places = expected.map(it => it.who())
  expect network.people == expected.map(entry => Person {
    name: entry.name(),
    joined: march(entry.day()),
    left: entry.left(),
    is_founder: entry.is_founder(),
    inviters: entry.inviters().filter_map(it => places.find(it.who())),
  })

  expect network.find(sought.spelled()) == places.find(sought.who())
}

test "in any record, each invitation that carries no credit is flagged once, and no other is" (
  written: List<Entry>,
) {
  entries = first_entries(written)
  var expected = List<Flag>()
  for invited, entry in in_order(entries) {
    for mention in entry.inviters() {
      sender = entries.first_where(it => it.who() == mention.who()) else {
        expected.push(Flag { invited, inviter: mention.spelled(), fault: :unlisted })
        continue
      }

      if sender.who() == entry.who() {
        expected.push(Flag { invited, inviter: mention.spelled(), fault: :own })
      } else if sender.day() > entry.day() {
        expected.push(Flag { invited, inviter: sender.name(), fault: :late(march(sender.day())) })
      }
    }
  }

  flags = network_of(entries).flags
  expect flags.size == expected.size and expected.all(it => flags.has(it))
}
