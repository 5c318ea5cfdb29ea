// Who has joined by the date shown, who of them has left, and so who counts.
import time { Date }
import ./routes { Person, is_in_order_of_joining }

pub type Counting = still_singing | everyone

// The first `joined` people have joined, and `gone` says of each whether they've left.
pub type Census { pub readonly joined: Size, pub readonly counting: Counting, gone: List<Bool> }
  claim @gone.size == @joined

// How many had joined by the end of this day.
pub fn joined_by(people: [Person], date: Date) -> Size {
  proved require is_in_order_of_joining(people)
  claim result <= people.size
  claim every position, person in people { (position < result) == (person.joined <= date) }

  people.partition_point(it => it.joined <= date)
}

// A record with nobody in it has no date to show.
pub fn Census.new(people: [Person], shown: Date?, counting: Counting) -> Census {
  proved require is_in_order_of_joining(people)
  claim result.joined <= people.size and result.counting == counting
  claim every position, person in people {
    (position < result.joined) == (shown is some(date) and person.joined <= date)
  }

  // Someone has left on their leaving date, and after it.
  claim every position, person in people {
    result.has_left(position) == (shown is some(date) and person.left is some(day) and day <= date)
  }

  date = shown else return Census { joined: 0, counting, gone: [] }
  joined = joined_by(people, date)
  Census {
    joined,
    counting,
    gone: people[..joined].map(it => it.left is some(day) and day <= date),
  }
}

pub fn Census.has_joined(self, person: Size) -> Bool { person < @joined }

pub fn Census.joined_among(self, which: [Size]) -> List<Size> {
  which.filter(it => @has_joined(it))
}

pub fn Census.has_left(self, person: Size) -> Bool { @has_joined(person) and @gone[person] }

pub fn Census.still_singing(self, which: [Size]) -> Size {
  which.count(it => @has_joined(it) and not @has_left(it))
}

// Whether this person would be part of the cost of someone on whom they depend.
pub fn Census.counts(self, person: Size) -> Bool {
  @has_joined(person) and (@counting == :everyone or not @has_left(person))
}

pub fn Census.counted(self, which: [Size]) -> List<Size> { which.filter(it => @counts(it)) }

// A list in the panel has those who count by name, and only the number of any leavers who don't.
pub data Split { named: List<Size>, leavers: Size }

// Those who have yet to join are in neither part.
pub fn Census.split(self, which: [Size]) -> Split {
  claim result.named == @counted(which)
  claim result.named.size + result.leavers == @joined_among(which).size

  Split { named: @counted(which), leavers: which.count(it => @has_joined(it) and not @counts(it)) }
}
