// The inductions behind the claims in routes.stet and lineage.stet.
part of routes

proof fn one_more_step(people: [Person], absent: [Size], person: Size, steps: Int) {
  claim if is_within(people, absent, person, steps) { is_within(people, absent, person, steps + 1) }
  decreases steps

  if steps > 0 and person < people.size {
    prove every inviter in people[person].inviters {
      if is_within(people, absent, inviter, steps - 1) { is_within(people, absent, inviter, steps) }
    } by {
      one_more_step(people, absent, inviter, steps - 1)
    }
  }
}

pub proof fn more_steps(people: [Person], absent: [Size], person: Size, steps: Int, more: Int) {
  require steps <= more
  claim if is_within(people, absent, person, steps) { is_within(people, absent, person, more) }
  decreases more - steps

  if steps < more {
    more_steps(people, absent, person, steps, more - 1)
    one_more_step(people, absent, person, more - 1)
  }
}

spec fn is_settled(people: [Person], absent: [Size], is_in: [Bool]) -> Bool {
  is_in.size == people.size
    and every p in 0..people.size { is_in[p] or not can_enter(people, absent, is_in, p) }
}

proof fn settled_has_all(
  people: [Person],
  absent: [Size],
  is_in: [Bool],
  person: Size,
  steps: Int,
) {
  require is_settled(people, absent, is_in)
  claim if is_within(people, absent, person, steps) { person < people.size and is_in[person] }
  decreases steps

  if steps > 0 and person < people.size {
    prove every inviter in people[person].inviters {
      if is_within(people, absent, inviter, steps - 1) { inviter < people.size and is_in[inviter] }
    } by {
      settled_has_all(people, absent, is_in, inviter, steps - 1)
    }
  }
}

proof fn settled_is_exact(
  people: [Person],
  absent: [Size],
  is_in: [Bool],
  person: Size,
  taken: Steps,
) {
  require is_settled(people, absent, is_in) and person < people.size
  require if is_in[person] { is_within(people, absent, person, taken.count) }
  claim is_in[person] == has_route(people, absent, person)

  prove every steps: Steps {
    if is_within(people, absent, person, steps.count) { is_in[person] }
  } by {
    settled_has_all(people, absent, is_in, person, steps.count)
  }
}

// Once one more invitation reaches nobody new, no number of them does.
pub proof fn no_route_is_longer(people: [Person], absent: [Size], is_in: [Bool], steps: Size) {
  require is_in.size == people.size
  require every p in 0..people.size { is_in[p] == is_within(people, absent, p, steps) }
  require every p in 0..people.size { is_in[p] == is_within(people, absent, p, steps + 1) }
  claim every p in 0..people.size { is_in[p] == has_route(people, absent, p) } by {
    settled_is_exact(people, absent, is_in, p, Steps { count: steps })
  }

  // Anyone else who could get in would be one invitation further on.
  prove is_settled(people, absent, is_in)
}

proof fn route_avoids_later(
  people: [Person],
  absent: [Size],
  lifted: Size,
  person: Size,
  steps: Int,
) {
  require person < people.size
  require lifted >= people.size or people[lifted].joined > people[person].joined
  claim if is_within(people, absent, person, steps) {
    is_within(people, absent + [lifted], person, steps)
  }

  decreases steps

  if steps > 0 {
    prove every inviter in people[person].inviters {
      if inviter < people.size
          and people[inviter].joined <= people[person].joined
          and is_within(people, absent, inviter, steps - 1) {
        is_within(people, absent + [lifted], inviter, steps - 1)
      }
    } by {
      route_avoids_later(people, absent, lifted, inviter, steps - 1)
    }
  }
}

proof fn only_later_members_depend(people: [Person], absent: [Size], lifted: Size, person: Size) {
  require person < people.size
  claim if person != lifted
      and has_route(people, absent, person)
      and not has_route(people, absent + [lifted], person) {
    not people[person].is_founder
      and lifted < people.size
      and people[lifted].joined <= people[person].joined
  }

  if lifted >= people.size or people[lifted].joined > people[person].joined {
    prove every steps: Steps {
      if is_within(people, absent, person, steps.count) {
        is_within(people, absent + [lifted], person, steps.count)
      }
    } by {
      route_avoids_later(people, absent, lifted, person, steps.count)
    }
  }
}

proof fn routes_carry_over(
  one: [Person],
  other: [Person],
  absent: [Size],
  person: Size,
  steps: Int,
) {
  require keeps_timely_invitations(one, other)
  claim if is_within(one, absent, person, steps) { is_within(other, absent, person, steps) }
  decreases steps

  if steps > 0 and person < one.size {
    prove every inviter in one[person].inviters {
      if is_within(one, absent, inviter, steps - 1) { is_within(other, absent, inviter, steps - 1) }
    } by {
      routes_carry_over(one, other, absent, inviter, steps - 1)
    }
  }
}

pub proof fn route_was_there_before(people: [Person], absent: [Size], person: Size, steps: Int) {
  claim if is_within(people, absent, person, steps) { is_within(people, [], person, steps) }
  decreases steps

  if steps > 0 and person < people.size {
    prove every inviter in people[person].inviters {
      if is_within(people, absent, inviter, steps - 1) { is_within(people, [], inviter, steps - 1) }
    } by {
      route_was_there_before(people, absent, inviter, steps - 1)
    }
  }
}

proof fn route_is_among_earlier(
  people: [Person],
  joined: Size,
  absent: [Size],
  person: Size,
  steps: Int,
) {
  require person < joined <= people.size
  require every later in joined..people.size { people[later].joined > people[person].joined }
  claim is_within(people, absent, person, steps)
    == is_within(people[..joined], absent, person, steps)
  decreases steps

  if steps > 0 {
    prove every inviter in people[person].inviters {
      if inviter < people.size and people[inviter].joined <= people[person].joined {
        inviter < joined
          and is_within(people, absent, inviter, steps - 1)
            == is_within(people[..joined], absent, inviter, steps - 1)
      }
    } by {
      route_is_among_earlier(people, joined, absent, inviter, steps - 1)
    }
  }
}
