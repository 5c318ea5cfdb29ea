// Small choirs for the other tests to use.
import time { Date }
import ./roster { Member, Roster, read_name, read_names }
import ./routes { Person }

pub fn march(day: Int) -> Date { Date.of(2025, 3, day) else panic("March has that day") }

pub fn founder(day: Int, inviters: List<Size> = []) -> Person {
  Person { name: "", joined: march(day), is_founder: true, inviters }
}

pub fn singer(day: Int, inviters: List<Size>) -> Person {
  Person { name: "", joined: march(day), is_founder: false, inviters }
}

// What a generated person is made from.
pub data Seed { gap: u8, role: u8, inviters: (u8, u8, u8) }

// Makes people in order of joining. Many share a day, so that invitations can go round in circles,
// and some are founders, uninvited, or invited by someone who joined later.
pub fn grown_from(seeds: [Seed]) -> List<Person> {
  size = min(seeds.size, 24)
  var people = List<Person>(), day = 1
  for position, seed in seeds[..size] {
    day += Int(seed.gap) % 2
    (first, second, third) = seed.inviters
    var inviters: List<Size> = [
      Int(first) % max(position, 1),
      Int(second) % size,
      Int(third) % size,
    ]
    inviters.truncate([1, 2, 1, 3, 1, 2, 1, 0][Int(seed.role) % 8])
    is_founder = position == 0 or seed.role % 23 == 22
    people.push(Person { name: "P{position}", joined: march(day), is_founder, inviters })
  }

  people
}

pub fn member(name: Str, day: Int, invited_by: Str = "", is_founder: Bool = false) -> Member {
  Member {
    name: read_name(name) else panic("that's a name"),
    joined: march(day),
    invited_by: read_names(invited_by),
    is_founder,
  }
}

pub fn roster_of(members: [Member]) -> Roster {
  var choir = Roster("Test choir")
  for each_member in members {
    choir.add(each_member) catch _ { panic("the names differ") }
  }

  choir
}
