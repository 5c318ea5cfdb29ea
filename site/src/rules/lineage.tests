import ./choirs { Seed, founder, grown_from, singer }
import ./routes { reached }

test "the shortest route wins, and then the inviter who joined first" {
  people = [
    founder(1),
    singer(2, [0]),
    singer(3, [1]),
    singer(4, [0]),
    singer(5, [2, 3]),
    singer(6, [3, 1]),
  ]
  expect Lineage(people, []).route(4) == [0, 3, 4]
  expect Lineage(people, []).route(5) == [0, 1, 5]
  expect Lineage(people, [3]).route(4) == [0, 1, 2, 4]
  expect Lineage(people, [3]).head(4, 1) == 1 and Lineage(people, []).head(0, 1) is none
}

test "everyone in the ball has a real route, and nobody else has one" (
  seeds: List<Seed>,
  lifted: u8,
) {
  people = grown_from(seeds)
  absent: List<Size> = [Int(lifted) % 24]
  lineage = Lineage(people, absent)
  for person, is_in in reached(people, absent) {
    route = lineage.route(person)
    if not is_in {
      expect route == [person]
      continue
    }

    expect people[route[0]].is_founder and not route.has(absent[0])
    for step in 1..route.size {
      (inviter, invited) = (route[step - 1], people[route[step]])
      expect invited.inviters.has(inviter) and people[inviter].joined <= invited.joined
    }
  }
}
