// Who has joined by the date shown, and who of them has left.
import time { Date }
import ./routes { Person, is_in_order_of_joining }

// The first `joined` people have joined, and `gone` says of each whether they've left.
pub type Census { pub readonly joined: Size, gone: List<Bool> }
  claim @gone.size == @joined

// A record with nobody in it has no date to show.
pub fn Census.new(people: [Person], shown: Date?) -> Census {
  proved require is_in_order_of_joining(people)
  claim result.joined <= people.size
  claim every position, person in people {
    (position < result.joined) == (shown is some(date) and person.joined <= date)
  }

  // Someone has left on their leaving date, and after it.
  claim every position, person in people {
    result.has_left(position) == (shown is some(date) and person.left is some(day) and day <= date)
  }

  date = shown else return Census { joined: 0, gone: [] }
  joined = people.partition_point(it => it.joined <= date)
  Census { joined, gone: people[..joined].map(it => it.left is some(day) and day <= date) }
}

pub fn Census.has_left(self, person: Size) -> Bool { person < @joined and @gone[person] }

pub fn Census.still_singing(self, which: [Size]) -> Size {
  which.count(it => it < @joined and not @has_left(it))
}
