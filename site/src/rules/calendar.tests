import ./choirs { founder, march, singer }

test "those who joined on one day share a stop" {
  people = [founder(1)] + [2, 2, 4, 5, 5, 9].map(day => singer(day, [0]))
  expect stops_of(people).map(it => (it.date, it.joined))
    == [(march(1), 1), (march(2), 3), (march(4), 4), (march(5), 6), (march(9), 7)]
}

test "a day on which anyone left is one stop, whether or not someone joined" {
  people = [
    Person { ..founder(1), left: march(9) },
    Person { ..singer(2, [0]), left: march(3) },
    Person { ..singer(2, [0]), left: march(3) },
    Person { ..singer(4, [1]), left: march(4) },
  ]
  expect stops_of(people).map(it => (it.date, it.joined))
    == [(march(1), 1), (march(2), 3), (march(3), 3), (march(4), 4), (march(9), 4)]
}
