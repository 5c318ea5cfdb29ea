// Picks one route back to a founder for each person, which is the one that colors them.
import ./routes {
  Person, are_inviters_listed, carries_credit, has_route, is_within, more_steps, no_route_is_longer,
  route_was_there_before,
}

// A person's sponsor is the inviter on their shortest route. If routes tie, it's the inviter who
// joined first. Founders have none, and nor do those who have no route. A person's depth is the
// number of invitations on their route.
pub type Lineage { pub readonly sponsors: List<Size?>, pub readonly depths: List<Size> }
  claim @depths.size == @sponsors.size
  // So a route can't go round in a circle.
  claim every person in 0..@sponsors.size { is_below_sponsor(@sponsors, @depths, person) }

spec fn is_below_sponsor(sponsors: [Size?], depths: [Size], person: Size) -> Bool {
  sponsor = sponsors[person] else return depths[person] == 0
  sponsor < depths.size and depths[person] == depths[sponsor] + 1
}

// Whether this inviter gives a person a route of at most `steps` invitations.
spec fn leads_in(
  people: [Person],
  absent: [Size],
  inviter: Size,
  person: Size,
  steps: Int,
) -> Bool {
  people[person].inviters.has(inviter)
    and inviter < people.size
    and people[inviter].joined <= people[person].joined
    and is_within(people, absent, inviter, steps - 1)
}

// Whether a person's shortest route has `depth` invitations, and `sponsor` is the first in the list
// to give them one that short. Only a founder needs none.
spec fn is_best_way_in(
  people: [Person],
  absent: [Size],
  person: Size,
  sponsor: Size?,
  depth: Size,
) -> Bool {
  is_within(people, absent, person, depth)
    and not is_within(people, absent, person, depth - 1)
    and if sponsor is some(inviter) {
      leads_in(people, absent, inviter, person, depth)
        and every earlier in 0..inviter { not leads_in(people, absent, earlier, person, depth) }
    } else {
      people[person].is_founder
    }
}

pub spec fn Lineage.is_shortest(self, people: [Person], absent: [Size]) -> Bool {
  @sponsors.size == people.size and every person in 0..people.size {
    if has_route(people, absent, person) {
      is_best_way_in(people, absent, person, @sponsors[person], @depths[person])
    } else {
      @sponsors[person] is none
    }
  }
}

pub fn Lineage.new(people: [Person], absent: [Size]) -> Lineage {
  proved require are_inviters_listed(people)
  claim result.is_shortest(people, absent)

  var sponsors = List<Size?>.filled(people.size, none), depths = List<Size>.filled(people.size, 0)
  var is_in = List.filled_by(people.size, it => people[it].is_founder and not absent.has(it))
  var depth: Size = 0

  // Each round finds those who are one invitation further from a founder.
  loop {
    // Those who are in are just those within `depth` of a founder, and each has their best route.
    invariant every p in 0..people.size { is_in[p] == is_within(people, absent, p, depth) }
    invariant every p in 0..people.size {
      if sponsors[p] is some(it) { is_in[p] and is_in[it] }
    }

    invariant every p in 0..people.size {
      if is_in[p] {
        is_best_way_in(people, absent, p, sponsors[p], depths[p])
          and (depths[p] == depth or is_within(people, absent, p, depth - 1))
      }
    }

    decreases is_in.count(it => not it)

    was_in = copy is_in
    for person in 0..people.size {
      invariant every p in 0..person { is_in[p] == is_within(people, absent, p, depth + 1) }

      // No route goes round in a circle.
      invariant every p in 0..people.size { is_below_sponsor(sponsors, depths, p) }

      // Those who get in during this round have their best route too.
      invariant every p in 0..people.size {
        if is_in[p] {
          is_best_way_in(people, absent, p, sponsors[p], depths[p])
            and (was_in[p] or depths[p] == depth + 1)
        }
      }

      invariant is_in == was_in or is_in.count(it => not it) < was_in.count(it => not it)

      if was_in[person] or absent.has(person) { continue }
      sponsor = first_inviter(people, was_in, person) else continue
      sponsors[person] = sponsor
      depths[person] = depth + 1
      is_in[person] = true
    }

    if is_in == was_in {
      proof no_route_is_longer(people, absent, is_in, depth)
      return Lineage { sponsors, depths }
    }

    depth += 1
  }
}

// The first in the list who is in, and whose invitation to this person carries credit.
fn first_inviter(people: [Person], is_in: [Bool], person: Size) -> Size? {
  proved require person < people.size and is_in.size == people.size and are_inviters_listed(people)
  claim if result is some(it) {
    people[person].inviters.has(it) and is_in[it] and people[it].joined <= people[person].joined
  }

  claim every inviter in people[person].inviters {
    if is_in[inviter] and people[inviter].joined <= people[person].joined {
      result is some(it) and it <= inviter
    }
  }

  people[person].inviters
    .filter(it => is_in[it] and carries_credit(people[it], people[person]))
    .min()
}

// The people from a founder down to this one.
pub fn Lineage.route(self, person: Size) -> List<Size> {
  require person < @sponsors.size
  claim result.size == @depths[person] + 1 and result.last() == person
  claim every step, it in result { it < @sponsors.size and @depths[it] == step }
  claim every step in 1..result.size { @sponsors[result[step]] == result[step - 1] }
  claim terminates

  var route: List<Size> = [person]
  while @sponsors[route[route.size - 1]] is some(sponsor) {
    invariant every step, it in route {
      it < @sponsors.size and @depths[it] + step == @depths[person]
    }

    // The route is built backward, so each person is followed by their sponsor.
    invariant every step in 1..route.size { @sponsors[route[step - 1]] == route[step] }

    decreases @depths[person] + 1 - route.size

    route.push(sponsor)
  }

  route.reversed()
}

spec fn Lineage.forks_at(self, depth: Int) -> Bool { @depths.count(it => it == depth) >= 2 }

// How many invitations from a founder the routes first part. If a founder only ever invited one
// friend, branches that began any nearer would give the whole ball one color.
pub fn Lineage.first_fork(self) -> Size {
  claim result >= 1 and every nearer in 1..result { not @forks_at(nearer) }
  claim @forks_at(result)
    or (result == 1 and every depth in 1..@depths.size { not @forks_at(depth) })

  for depth in 1..@depths.size {
    if @depths.count(it => it == depth) > 1 { return depth }
  }

  1
}

// A branch is named for its head, who is the last on the route up to the fork. A founder has none.
pub fn Lineage.head(self, person: Size, fork: Size) -> Size? {
  require person < @sponsors.size
  claim (result is none) == (@sponsors[person] is none)
  claim if result is some(head) {
    head < @depths.size and @route(person).has(head) and @depths[head] == min(fork, @depths[person])
  }

  claim (result == person) == (1 <= @depths[person] <= fork)

  route = @route(person)
  if route.size == 1 { none } else { route[min(fork, route.size - 1)] }
}

// So the head of a route that's left after a lift was already the head of a branch.
pub proof fn lifting_shortens_no_route(
  people: [Person],
  absent: [Size],
  before: Lineage,
  after: Lineage,
  person: Size,
) {
  require before.is_shortest(people, []) and after.is_shortest(people, absent)
  require person < people.size and after.depths[person] >= 1
  claim 1 <= before.depths[person] <= after.depths[person]

  route_was_there_before(people, absent, person, after.depths[person])
  if before.depths[person] > after.depths[person] {
    more_steps(people, [], person, after.depths[person], before.depths[person] - 1)
  }
}
