import ./choirs { founder, march, singer }

fn choir() -> List<Person> {
  [
    founder(1),
    singer(2, [0]),
    singer(2, [0, 2]),
    singer(4, [1, 2]),
    singer(5, [1]),
    singer(5, [6]),
    singer(9, [2]),
  ]
}

test "each person has one fate" {
  ball = Snowball(choir(), [1])
  expect ball.fates == [:packed, :lifted, :packed, :packed, :melted, :loose, :packed]
  expect ball.those(:packed, 7) == [0, 2, 3, 6] and ball.those(:packed, 3) == [0, 2]
}

test "someone who's saved by another route takes that branch's color" {
  expect everyone(7).map(it => Snowball(choir(), []).branch(it)) == [none, 0, 1, 0, 0, none, 1]
  expect everyone(7).map(it => Snowball(choir(), [1]).branch(it)) == [none, 0, 1, 1, 0, none, 1]
}

test "a flagged invitation isn't counted for its sender" {
  ball = Snowball(choir(), [])
  expect ball.invited_by(2, 7) == [3, 6] and ball.invited_by(2, 4) == [3]
  expect ball.invited_by(6, 7) == []
}

test "those who joined on one day share a stop" {
  expect stops_of(choir()).map(it => (it.date, it.joined))
    == [(march(1), 1), (march(2), 3), (march(4), 4), (march(5), 6), (march(9), 7)]
}

test "if a founder invited just one friend, the colors part where the routes do" {
  ball = Snowball([founder(1), singer(2, [0]), singer(3, [1]), singer(4, [1]), singer(5, [3])], [])
  expect everyone(5).map(it => ball.branch(it)) == [none, 0, 1, 2, 2]
}

test "the most missed are all who tie for it by that date, and never a founder" {
  (whole, without_one) = (Snowball(choir(), []), Snowball(choir(), [1]))
  expect whole.most_missed(4) == []
  expect whole.most_missed(6) == [Standing { person: 1, cost: 1 }]
  expect whole.most_missed(7).map(it => it.person) == [1, 2]
  expect without_one.most_missed(7) == [Standing { person: 2, cost: 2 }]
}
