// Matches the names in a roster to its members, and flags the invitations that carry no credit.
import time { Date }
import ./roster { Member, Roster, member_key }
import ./routes { Person, are_inviters_listed, carries_credit, is_in_order_of_joining }

// What's wrong with an invitation. A late one has the day on which its sender joined.
pub type Fault = late(Date) | unlisted | own

pub data Flag { invited: Size, inviter: Text, fault: Fault }

pub type Network {
  pub readonly people: List<Person>,
  pub readonly flags: List<Flag>,
  positions: Map<Text, Size>,
}
  // Those who had joined by any date are at the start of `people`.
  claim is_in_order_of_joining(@people)
  claim are_inviters_listed(@people)
  // Each name leads to its own person, so nobody is there twice, and no other name leads anywhere.
  claim every position, person in @people { @positions.get(member_key(person.name)) == position }
  claim every filed_as, position in @positions {
    position < @people.size and member_key(@people[position].name) == filed_as
  }

spec fn names_as_inviter(member: Member, inviter: Member) -> Bool {
  any name in member.invited_by { member_key(name) == member_key(inviter.name) }
}

// Whether each person has their member's name, dates and mark, and just the inviters it names.
spec fn stand_for(people: [Person], members: [Member]) -> Bool {
  people.size == members.size
    and are_inviters_listed(people)
    and every position, member in members {
      people[position].name == member.name
        and people[position].joined == member.joined
        and people[position].left == member.left
        and people[position].is_founder == member.is_founder
        and every inviter, other in members {
          people[position].inviters.has(inviter) == names_as_inviter(member, other)
        }
    }
}

// Whether the record has this invitation, and it has this fault.
spec fn is_due(flag: Flag, members: [Member]) -> Bool {
  invited = members.get(flag.invited) else return false
  match flag.fault {
    :late(joined) => joined > invited.joined and any other in members {
      other.name == flag.inviter and other.joined == joined and names_as_inviter(invited, other)
    }
    :unlisted => (any name in invited.invited_by { name == flag.inviter })
      and every other in members { member_key(other.name) != member_key(flag.inviter) }
    :own => (any name in invited.invited_by { name == flag.inviter })
      and member_key(invited.name) == member_key(flag.inviter)
  }
}

pub fn Network.new(roster: Roster) -> Network {
  spec listed = roster.in_order_of_joining()
  claim result.people.size == roster.members.size
  claim stand_for(result.people, listed)
  claim terminates

  // Every invitation that's at fault is flagged, and nothing else is.
  claim every flag: Flag { result.flags.has(flag) == is_due(flag, listed) }

  members = roster.in_order_of_joining()
  positions = positions_of(members)
  people = people_of(members, positions)

  var flags = List<Flag>()
  for invited in 0..members.size {
    invariant every flag: Flag {
      flags.has(flag) == (flag.invited < invited and is_due(flag, members))
    }

    flags += late_flags(members, invited, people)
    flags += name_flags(members, invited, positions)
  }

  Network { people, flags, positions }
}

spec fn is_index_of(positions: Map<Text, Size>, members: [Member]) -> Bool {
  (every position, member in members { positions.get(member_key(member.name)) == position })
    and every filed_as, position in positions {
      position < members.size and member_key(members[position].name) == filed_as
    }
}

fn positions_of(members: [Member]) -> Map<Text, Size> {
  proved require every later in 0..members.size {
    every earlier in 0..later {
      member_key(members[earlier].name) != member_key(members[later].name)
    }
  }

  claim is_index_of(result, members)

  var positions = Map<Text, Size>()
  for position, member in members { positions[member_key(member.name)] = position }
  positions
}

fn people_of(members: [Member], positions: Map<Text, Size>) -> List<Person> {
  proved require is_index_of(positions, members)
  claim stand_for(result, members)

  members.map(member => Person {
    name: member.name,
    joined: member.joined,
    left: member.left,
    is_founder: member.is_founder,
    inviters: member.invited_by.filter_map(name => positions.get(member_key(name))),
  })
}

fn late_flags(members: [Member], invited: Size, people: [Person]) -> List<Flag> {
  proved require invited < members.size and stand_for(people, members)
  claim every flag: Flag {
    result.has(flag)
      == (flag.invited == invited and flag.fault is :late(_) and is_due(flag, members))
  }

  late_inviters(people, invited).map(inviter => Flag {
    invited,
    inviter: members[inviter].name,
    fault: :late(members[inviter].joined),
  })
}

fn name_flags(members: [Member], invited: Size, positions: Map<Text, Size>) -> List<Flag> {
  proved require invited < members.size and is_index_of(positions, members)
  claim every flag: Flag {
    result.has(flag)
      == (flag.invited == invited and flag.fault is not :late(_) and is_due(flag, members))
  }

  var flags = List<Flag>()
  names = members[invited].invited_by
  for done, inviter in names {
    invariant every flag: Flag {
      flags.has(flag)
        == (flag.invited == invited
          and flag.fault is not :late(_)
          and is_due(flag, members)
          and any name in names[..done] { name == flag.inviter })
    }

    position = positions.get(member_key(inviter))
    if position is none { flags.push(Flag { invited, inviter, fault: :unlisted }) }
    if position == invited { flags.push(Flag { invited, inviter, fault: :own }) }
  }

  flags
}

pub fn Network.find(self, name: Str) -> Size? {
  claim if result is some(position) { position < @people.size }
  claim every position, person in @people {
    (result == position) == (member_key(person.name) == member_key(name))
  }

  @positions.get(member_key(name))
}

pub fn late_inviters(people: [Person], invited: Size) -> List<Size> {
  require invited < people.size
  require every inviter in people[invited].inviters { inviter < people.size }
  claim every inviter in 0..people.size {
    result.has(inviter)
      == (people[invited].inviters.has(inviter) and people[inviter].joined > people[invited].joined)
  }

  people[invited].inviters.filter(inviter => not carries_credit(people[inviter], people[invited]))
}
