import ./choirs { Seed, founder, grown_from, singer }

test "lifting someone melts the chain behind them" {
  people = [founder(1), singer(2, [0]), singer(3, [1]), singer(4, [2])]
  expect melted_by(people, [], 0) == [1, 2, 3]
  expect melted_by(people, [], 1) == [2, 3]
  expect melted_by(people, [], 3) == []
}

test "a second invitation saves someone until both inviters have gone" {
  people = [founder(1), singer(2, [0]), singer(3, [0]), singer(4, [1, 2])]
  expect melted_by(people, [], 1) == [] and melted_by(people, [], 2) == []
  expect melted_by(people, [1], 2) == [3]
  expect melted_by(people, [], 0) == [1, 2, 3]
}

test "an invitation from someone who joined later saves nobody" {
  people = [founder(1), singer(2, [0]), singer(3, [1, 3]), singer(4, [0])]
  expect melted_by(people, [], 1) == [2]
}

test "people who joined on one day can invite each other, but can't hold each other in" {
  people = [founder(1), singer(2, [0]), singer(3, [3]), singer(3, [2, 1])]
  expect reached(people, []) == [true, true, true, true]
  expect melted_by(people, [], 1) == [2, 3]
}

test "a second founder stays, whoever invited them" {
  people = [founder(1), founder(2, inviters: [0]), singer(3, [0, 1]), singer(3, [0])]
  expect melted_by(people, [], 0) == [3]
}

test "someone who never had a route isn't charged to anyone" {
  people = [founder(1), singer(2, []), singer(3, [1]), singer(4, [3])]
  expect reached(people, []) == [true, false, false, false]
  expect melted_by(people, [], 1) == [] and melted_by(people, [], 0) == []
}

test "lifting someone takes out just them and those who melt" (seeds: List<Seed>) {
  people = grown_from(seeds)
  before = reached(people, [])
  for lifted in 0..people.size {
    lost = before.count(it => it) - reached(people, [lifted]).count(it => it)
    expect lost == if before[lifted] { melted_by(people, [], lifted).size + 1 } else { 0 }
  }
}
