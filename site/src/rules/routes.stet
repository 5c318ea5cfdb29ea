// Who has a route in from a founder, and who melts without someone.
//
// A person is known by their position in the list of people.
import time { Date }
import ./roster { are_in_order }

part route_lemmas

pub data Person {
  name: Text,
  joined: Date,
  is_founder: Bool,
  inviters: List<Size>,
  left: Date? = none,
} where are_in_order(joined, left)

pub spec fn is_in_order_of_joining(people: [Person]) -> Bool {
  every later in 0..people.size {
    every earlier in 0..later { people[earlier].joined <= people[later].joined }
  }
}

pub spec fn are_inviters_listed(people: [Person]) -> Bool {
  every person in people {
    every inviter in person.inviters { inviter < people.size }
  }
}

// An invitation carries no credit if its sender joined later. The same day isn't later.
pub fn carries_credit(inviter: Person, invited: Person) -> Bool {
  claim result == not (inviter.joined > invited.joined)

  inviter.joined <= invited.joined
}

// Whether a chain of at most `steps` invitations leads from a founder to this person, with nobody
// on it absent, and nobody on it invited by someone who joined later.
pub spec fn is_within(people: [Person], absent: [Size], person: Size, steps: Int) -> Bool {
  decreases steps

  if steps < 0 or person >= people.size or absent.has(person) { return false }
  people[person].is_founder
    or (steps > 0 and any inviter in people[person].inviters {
      inviter < people.size
        and people[inviter].joined <= people[person].joined
        and is_within(people, absent, inviter, steps - 1)
    })
}

pub spec data Steps { count: Int }

pub spec fn has_route(people: [Person], absent: [Size], person: Size) -> Bool {
  any steps: Steps { is_within(people, absent, person, steps.count) }
}

// Says of each person whether they're in the ball while those in `absent` are away.
pub fn reached(people: [Person], absent: [Size]) -> List<Bool> {
  claim result.size == people.size
  claim every person in 0..people.size { result[person] == has_route(people, absent, person) }

  var is_in = List.filled(people.size, false)
  spec var steps = 0

  // People who joined on one day can invite each other in any order, so one pass may not be enough.
  loop {
    invariant is_in.size == people.size and steps >= 0
    decreases is_in.count(it => not it)

    spec left_out = is_in.count(it => not it)
    var has_grown = false
    for person in 0..people.size {
      // Everyone who is marked has a route.
      invariant every p in 0..people.size {
        if is_in[p] { is_within(people, absent, p, steps) }
      }

      // A pass that marks nobody has found nobody else who could get in.
      invariant has_grown
        or every p in 0..person { is_in[p] or not can_enter(people, absent, is_in, p) }

      invariant is_in.count(it => not it) <= if has_grown { left_out - 1 } else { left_out }

      if not is_in[person] and can_enter(people, absent, is_in, person) {
        prove every p in 0..people.size {
          if is_in[p] { is_within(people, absent, p, steps + 1) }
        } by {
          one_more_step(people, absent, p, steps)
        }

        spec steps += 1
        is_in[person] = true
        has_grown = true
      }
    }

    if not has_grown {
      prove every p in 0..people.size { is_in[p] == has_route(people, absent, p) } by {
        settled_is_exact(people, absent, is_in, p, Steps { count: steps })
      }

      return is_in
    }
  }
}

fn can_enter(people: [Person], absent: [Size], is_in: [Bool], person: Size) -> Bool {
  require person < people.size and is_in.size == people.size

  if absent.has(person) { return false }
  invited = people[person]
  invited.is_founder or invited.inviters.any(inviter => {
    inviter < people.size and is_in[inviter] and carries_credit(people[inviter], invited)
  })
}

// Those who melt when `lifted` is taken out, of a ball that's already without those in `absent`.
pub fn melted_by(people: [Person], absent: [Size], lifted: Size) -> List<Size> {
  // They're exactly the others who had a route, and have none left.
  claim every person in 0..people.size {
    result.has(person)
      == (person != lifted
        and has_route(people, absent, person)
        and not has_route(people, absent + [lifted], person))
  }

  // Each is a member, and counts once.
  claim every person in result { person < people.size }
  claim every later in 0..result.size {
    every earlier in 0..later { result[earlier] < result[later] }
  }

  // Nobody gets the credit for a founder, or for someone who was there before them.
  claim every person in result { not people[person].is_founder }
  claim every person in result {
    lifted < people.size and people[lifted].joined <= people[person].joined
  }

  was_in = reached(people, absent)
  stays_in = reached(people, absent + [lifted])

  var melted = List<Size>()
  for person in 0..people.size {
    proof only_later_members_depend(people, absent, lifted, person)
    if person != lifted and was_in[person] and not stays_in[person] { melted.push(person) }
  }

  melted
}

// Lifting people out never brings anyone into the ball.
pub proof fn lifting_lets_nobody_in(people: [Person], absent: [Size], person: Size) {
  claim if has_route(people, absent, person) { has_route(people, [], person) }

  prove every steps: Steps {
    if is_within(people, absent, person, steps.count) { is_within(people, [], person, steps.count) }
  } by {
    route_was_there_before(people, absent, person, steps.count)
  }
}

// Those who join after a date make no difference to those who had joined by it. That's why the page
// can work out the whole record once, and cut the answers off at the date that it shows.
pub proof fn later_joiners_change_nothing(
  people: [Person],
  joined: Size,
  absent: [Size],
  person: Size,
) {
  require person < joined <= people.size
  require every later in joined..people.size { people[later].joined > people[person].joined }
  claim has_route(people, absent, person) == has_route(people[..joined], absent, person)

  prove every steps: Steps {
    is_within(people, absent, person, steps.count)
      == is_within(people[..joined], absent, person, steps.count)
  } by {
    route_is_among_earlier(people, joined, absent, person, steps.count)
  }
}

// Adding invitations from people who joined later, or repeating ones that are there, changes
// nobody's place in the ball.
pub proof fn late_and_repeated_invitations_change_nothing(
  one: [Person],
  other: [Person],
  absent: [Size],
  person: Size,
) {
  require keeps_timely_invitations(one, other) and keeps_timely_invitations(other, one)
  claim has_route(one, absent, person) == has_route(other, absent, person)

  prove every steps: Steps {
    is_within(one, absent, person, steps.count) == is_within(other, absent, person, steps.count)
  } by {
    routes_carry_over(one, other, absent, person, steps.count)

    // The same lemma gives the other direction.
    routes_carry_over(other, one, absent, person, steps.count)
  }
}

// Whether `other` has the same people as `one`, and each of its invitations that isn't late.
pub spec fn keeps_timely_invitations(one: [Person], other: [Person]) -> Bool {
  one.size == other.size and every p in 0..one.size {
    one[p].joined == other[p].joined
      and one[p].is_founder == other[p].is_founder
      and every inviter in one[p].inviters {
        if inviter < one.size and one[inviter].joined <= one[p].joined {
          other[p].inviters.has(inviter)
        }
      }
  }
}
