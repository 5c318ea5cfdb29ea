import ./choirs { founder, march, singer }

test "someone is still singing from the day that they join until the day that they leave" {
  people = [
    founder(1),
    Person { ..singer(2, [0]), left: march(4) },
    Person { ..singer(3, [0]), left: march(3) },
  ]
  days = [1, 2, 3, 4, 5].map(it => Census(people, march(it), :still_singing))
  expect days.map(it => it.still_singing([0, 1, 2])) == [1, 2, 2, 1, 1]
  expect days.map(it => it.has_left(1)) == [false, false, false, true, true]
  expect days.map(it => it.has_left(2)) == [false, false, true, true, true]
  expect days.map(it => it.counted([0, 1, 2])) == [[0], [0, 1], [0, 1], [0], [0]]
  expect Census(people, march(5), :everyone).counted([0, 1, 2]) == [0, 1, 2]
  expect Census(people, march(2), :everyone).counted([0, 1, 2]) == [0, 1]
}

test "a list names those who count, numbers the other leavers, and omits those yet to join" {
  people = [founder(1), Person { ..singer(2, [0]), left: march(3) }, singer(4, [0])]
  expect Census(people, march(3), :still_singing).split([2, 1, 0])
    == Split { named: [0], leavers: 1 }
  expect Census(people, march(3), :everyone).split([2, 1, 0]) == Split { named: [1, 0], leavers: 0 }
}

expect Census([], none, :everyone).joined == 0
