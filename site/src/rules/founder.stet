// Guesses the founder of a list that marks none. It's the earliest joiner who has no invitation
// that carries credit, or the first listed if several share that day.
import ./roster { Member, Roster, is_same_name, member_key }

// Whether someone else in the record, who didn't join later, is named as this member's inviter.
spec fn has_credit(choir: Roster, member: Member) -> Bool {
  any _, inviter in choir.members {
    member_key(inviter.name) != member_key(member.name)
      and inviter.joined <= member.joined
      and any name in member.invited_by { member_key(name) == member_key(inviter.name) }
  }
}

// Whether this member has no such invitation, and any other who has none joined later or is listed
// later for the same day.
spec fn is_first_without_credit(choir: Roster, listed: [Member], place: Int) -> Bool {
  not has_credit(choir, listed[place]) and every other, rival in listed {
    has_credit(choir, rival)
      or listed[place].joined < rival.joined
      or (listed[place].joined == rival.joined and place <= other)
  }
}

// The members have to be in the order of their first rows, as `Roster.merge` leaves them.
pub fn supply_founder(edit choir: Roster) {
  spec listed = (old choir).members.values()
  claim choir.members.size == listed.size
  claim if listed.any(it => it.is_founder) {
    identical(choir, old choir)
  } else {
    every place, member in listed {
      choir.members.get(member_key(member.name))?.is_founder
        == is_first_without_credit(old choir, listed, place)
    }
  }

  members = choir.members.values()
  if members.any(it => it.is_founder) { return }

  // Those with no credited invitation sort first, and `min_by` takes the first of any that tie.
  first = members.min_by(it => (is_credited(choir, it), it.joined)) else return
  if is_credited(choir, first) { return }
  choir.put(Member { ..first, is_founder: true })
}

fn is_credited(choir: Roster, member: Member) -> Bool {
  claim result == has_credit(choir, member)

  member.invited_by.any(name => {
    not is_same_name(name, member.name)
      and choir.find(name) is some(inviter)
      and inviter.joined <= member.joined
  })
}
