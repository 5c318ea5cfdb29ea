import ./choirs { Seed, everyone_by, founder, grown_from, singer }

// Person 3 has two ways in, and has a chain of two behind them.
fn diamond() -> List<Person> {
  [founder(1), singer(2, [0]), singer(3, [0]), singer(4, [1, 2]), singer(5, [3]), singer(6, [4])]
}

fn costs(absent: [Size], day: Int) -> List<(Size, Size)> {
  Dependence(diamond(), absent).ranking(everyone_by(day, diamond())).map(it => (it.person, it.cost))
}

test "someone with two inviters is held by the person where their routes meet" {
  expect Dependence(diamond(), []).holders == [none, 0, 0, 0, 3, 4]
  expect costs([], 6) == [(0, 5), (3, 2), (4, 1)]
}

test "lifting one of two inviters leaves the other holding everyone" {
  expect Dependence(diamond(), [1]).holders == [none, none, 0, 2, 3, 4]
  expect costs([1], 6) == [(0, 4), (2, 3), (3, 2), (4, 1)]
}

test "a lump holds exactly those who would melt without its owner" (seeds: List<Seed>, lifted: u8) {
  people = grown_from(seeds)
  absent: List<Size> = [Int(lifted) % 24]
  dependence = Dependence(people, absent)
  for owner in 0..people.size {
    var inside = List<Size>()
    for person in 0..people.size {
      if dependence.holders_of(person).has(owner) { inside.push(person) }
    }

    expect inside == melted_by(people, absent, owner)
  }
}

test "the ranking on a date is that of a choir which nobody joined afterward" (seeds: List<Seed>) {
  people = grown_from(seeds)
  whole = Dependence(people, [])
  for last in people {
    joined = people.count(it => it.joined <= last.joined)
    later = List.filled_by(people.size - joined, i => Size(joined + i))
    expect whole.ranking(everyone_by(last.joined.day, people))
      == Dependence(people, later).ranking(everyone_by(31, people))
  }
}
