// Matches the names in a roster to its members, and flags the invitations that carry no credit.
import time { Date }
import unicode { name_key }
import ./roster { Roster }
import ./routes { Person, carries_credit }

// What's wrong with an invitation. A late one has the day on which its sender joined.
pub type Fault = late(Date) | unlisted | own

pub data Flag { invited: Size, inviter: Text, fault: Fault }

// `people` is in order of joining, so those who had joined by any date are at its start.
pub type Network {
  pub readonly people: List<Person>,
  pub readonly flags: List<Flag>,
  positions: Map<Text, Size>,
}

pub fn Network.new(roster: Roster) -> Network {
  claim result.people.size == roster.members.size

  members = roster.in_order_of_joining()
  var positions = Map<Text, Size>()
  for position, member in members { positions[name_key(member.name)] = position }

  people = members.map(member => Person {
    name: member.name,
    joined: member.joined,
    is_founder: member.is_founder,
    inviters: member.invited_by.filter_map(name => positions.get(name_key(name))),
  })

  var flags = List<Flag>()
  for invited, member in members {
    for inviter in late_inviters(people, invited) {
      flags.push(Flag {
        invited,
        inviter: people[inviter].name,
        fault: :late(people[inviter].joined),
      })
    }

    for inviter in member.invited_by {
      position = positions.get(name_key(inviter))
      if position is none { flags.push(Flag { invited, inviter, fault: :unlisted }) }
      if position == invited { flags.push(Flag { invited, inviter, fault: :own }) }
    }
  }

  Network { people, flags, positions }
}

pub fn Network.find(self, name: Str) -> Size? { @positions.get(name_key(name)) }

pub fn late_inviters(people: [Person], invited: Size) -> List<Size> {
  require invited < people.size
  require every inviter in people[invited].inviters { inviter < people.size }
  claim every inviter in 0..people.size {
    result.has(inviter)
      == (people[invited].inviters.has(inviter) and people[inviter].joined > people[invited].joined)
  }

  people[invited].inviters.filter(inviter => not carries_credit(people[inviter], people[invited]))
}
