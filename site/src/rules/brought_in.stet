// Whom someone brought in: all to whom a chain of invitations leads from them, whether or not those
// people had another way in.
import ./routes { Person, Steps, has_route, is_within, reached }

part brought_in_lemmas

// Whether a chain of at most `steps` invitations leads from `source` to this person, with nobody on
// it absent, and nobody on it invited by someone who joined later.
spec fn leads_within(
  people: [Person],
  absent: [Size],
  source: Size,
  person: Size,
  steps: Int,
) -> Bool {
  decreases steps

  if steps < 0 or person >= people.size or absent.has(person) { return false }
  person == source
    or (steps > 0 and any inviter in people[person].inviters {
      inviter < people.size
        and people[inviter].joined <= people[person].joined
        and leads_within(people, absent, source, inviter, steps - 1)
    })
}

pub spec fn leads_to(people: [Person], absent: [Size], source: Size, person: Size) -> Bool {
  any steps: Steps { leads_within(people, absent, source, person, steps.count) }
}

// Those to whom a chain of invitations leads from `source`, while those in `absent` are away.
//
// They're the others who'd be in the ball if `source` were its only founder. Adding up the figures
// of those whom `source` invited would count someone once for each chain that leads to them.
pub fn brought_in_by(people: [Person], absent: [Size], source: Size) -> List<Size> {
  claim every person in 0..people.size {
    result.has(person) == (person != source and leads_to(people, absent, source, person))
  }

  // Each is a member, and counts once.
  claim every person in result { person < people.size }
  claim every later in 0..result.size {
    every earlier in 0..later { result[earlier] < result[later] }
  }

  refounded = List.filled_by(people.size, it => Person { ..people[it], is_founder: it == source })
  is_in = reached(refounded, absent)

  var brought = List<Size>()
  for person in 0..people.size {
    proof routes_are_chains_from_founder(people, refounded, absent, source, person)
    if person != source and is_in[person] { brought.push(person) }
  }

  brought
}

// Whoever is brought in by someone in the ball is in it too.
pub proof fn chains_stay_in_ball(people: [Person], absent: [Size], source: Size, person: Size) {
  require has_route(people, absent, source)
  claim if leads_to(people, absent, source, person) { has_route(people, absent, person) }

  prove every steps: Steps {
    if leads_within(people, absent, source, person, steps.count) {
      has_route(people, absent, person)
    }
  } by {
    chain_extends_route(people, absent, source, person, steps.count)
  }
}

// Whoever would melt without someone was brought in by them.
pub proof fn dependents_were_brought_in(
  people: [Person],
  absent: [Size],
  source: Size,
  person: Size,
) {
  claim if has_route(people, absent, person) and not has_route(people, absent + [source], person) {
    leads_to(people, absent, source, person)
  }

  prove every steps: Steps {
    if is_within(people, absent, person, steps.count) {
      is_within(people, absent + [source], person, steps.count)
        or leads_within(people, absent, source, person, steps.count)
    }
  } by {
    route_avoids_or_passes(people, absent, source, person, steps.count)
  }
}
