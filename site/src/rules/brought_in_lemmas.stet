// The inductions behind the claims in brought_in.stet.
part of brought_in

// Whether `refounded` has the same people and invitations, with `source` as its only founder.
spec fn is_refounded(people: [Person], refounded: [Person], source: Size) -> Bool {
  refounded.size == people.size and every p in 0..people.size {
    refounded[p].joined == people[p].joined
      and refounded[p].inviters == people[p].inviters
      and refounded[p].is_founder == (p == source)
  }
}

proof fn route_is_chain(
  people: [Person],
  refounded: [Person],
  absent: [Size],
  source: Size,
  person: Size,
  steps: Int,
) {
  require is_refounded(people, refounded, source)
  claim is_within(refounded, absent, person, steps)
    == leads_within(people, absent, source, person, steps)
  decreases steps

  if steps > 0 and person < people.size {
    prove every inviter in people[person].inviters {
      is_within(refounded, absent, inviter, steps - 1)
        == leads_within(people, absent, source, inviter, steps - 1)
    } by {
      route_is_chain(people, refounded, absent, source, inviter, steps - 1)
    }
  }
}

proof fn routes_are_chains_from_founder(
  people: [Person],
  refounded: [Person],
  absent: [Size],
  source: Size,
  person: Size,
) {
  require is_refounded(people, refounded, source)
  claim has_route(refounded, absent, person) == leads_to(people, absent, source, person)

  prove every steps: Steps {
    is_within(refounded, absent, person, steps.count)
      == leads_within(people, absent, source, person, steps.count)
  } by {
    route_is_chain(people, refounded, absent, source, person, steps.count)
  }
}

proof fn chain_extends_route(
  people: [Person],
  absent: [Size],
  source: Size,
  person: Size,
  steps: Int,
) {
  require has_route(people, absent, source)
  claim if leads_within(people, absent, source, person, steps) { has_route(people, absent, person) }
  decreases steps

  if steps > 0 and person < people.size {
    prove every inviter in people[person].inviters {
      if leads_within(people, absent, source, inviter, steps - 1) {
        has_route(people, absent, inviter)
      }
    } by {
      chain_extends_route(people, absent, source, inviter, steps - 1)
    }

    prove every taken: Steps {
      every inviter in people[person].inviters {
        if not absent.has(person)
            and is_within(people, absent, inviter, taken.count)
            and people[inviter].joined <= people[person].joined {
          is_within(people, absent, person, Steps { count: taken.count + 1 }.count)
        }
      }
    }
  }
}

proof fn route_avoids_or_passes(
  people: [Person],
  absent: [Size],
  source: Size,
  person: Size,
  steps: Int,
) {
  claim if is_within(people, absent, person, steps) {
    is_within(people, absent + [source], person, steps)
      or leads_within(people, absent, source, person, steps)
  }

  decreases steps

  if steps > 0 and person < people.size {
    prove every inviter in people[person].inviters {
      if is_within(people, absent, inviter, steps - 1) {
        is_within(people, absent + [source], inviter, steps - 1)
          or leads_within(people, absent, source, inviter, steps - 1)
      }
    } by {
      route_avoids_or_passes(people, absent, source, inviter, steps - 1)
    }
  }
}
