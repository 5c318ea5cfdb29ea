import ./calendar { stops_of }
import ./census { Counting }
import ./choirs { Seed, Tangle, everyone_by, founder, grown_from, march, singer }

fn choir() -> List<Person> {
  [
    founder(1),
    singer(2, [0]),
    singer(2, [0, 2]),
    singer(4, [1, 2]),
    singer(5, [1]),
    singer(5, [6]),
    singer(9, [2]),
  ]
}

test "each person has one fate" {
  ball = Snowball(choir(), [1])
  expect ball.fates == [:packed, :lifted, :packed, :packed, :melted, :loose, :packed]
  expect ball.those(:packed, 7) == [0, 2, 3, 6] and ball.those(:packed, 3) == [0, 2]
}

test "someone who's saved by another route takes that branch's color" {
  expect everyone(7).map(it => Snowball(choir(), []).branch(it)) == [none, 0, 1, 0, 0, none, 1]
  expect everyone(7).map(it => Snowball(choir(), [1]).branch(it)) == [none, 0, 1, 1, 0, none, 1]
}

test "a flagged invitation isn't counted for its sender" {
  ball = Snowball(choir(), [])
  expect ball.guests_of(2, 7) == [3, 6] and ball.guests_of(2, 4) == [3]
  expect ball.guests_of(6, 7) == []
}

test "if a founder invited just one friend, the colors part where the routes do" {
  ball = Snowball([founder(1), singer(2, [0]), singer(3, [1]), singer(4, [1]), singer(5, [3])], [])
  expect everyone(5).map(it => ball.branch(it)) == [none, 0, 1, 2, 2]
}

test "the most missed are all who tie for it by that date, and never a founder" {
  (whole, without_one) = (Snowball(choir(), []), Snowball(choir(), [1]))
  expect whole.most_missed(everyone_by(4, choir())) == []
  expect whole.most_missed(everyone_by(5, choir())) == [Standing { person: 1, cost: 1 }]
  expect whole.most_missed(everyone_by(9, choir())).map(it => it.person) == [1, 2]
  expect without_one.most_missed(everyone_by(9, choir())) == [Standing { person: 2, cost: 2 }]
}

// Each person's route from a founder as README.md gives it, or an empty list if they have none.
// This tries every invitation again and again, and keeps any route that's better.
fn best_routes(people: [Person], lifted: [Size]) -> List<List<Size>> {
  var best = List.filled(people.size, List<Size>())
  for _ in people {
    for invited, person in people {
      if lifted.has(invited) { continue }
      inviter = person.inviters
        .filter(it => people[it].joined <= person.joined and not best[it].is_empty())
        .min_by(it => (best[it].size, people[it].joined, it))
      if person.is_founder {
        best[invited] = [invited]
      } else if inviter is some(it) {
        best[invited] = best[it] + [invited]
      }
    }
  }

  best
}

test "in any choir, a member's color comes from their shortest route, up to the first fork" (
  tangle: Tangle,
) {
  (people, lifted) = (tangle.people(), tangle.lifted())
  (before, after) = (best_routes(people, []), best_routes(people, lifted))
  lengths = before.map(it => it.size)
  forked = lengths.filter(length => length > 1 and lengths.count(it => it == length) > 1)
  shared = forked.min() else 2

  // Each route that ends by the fork has the next color, in order of joining.
  heads = everyone(people.size).filter(it => 1 < lengths[it] <= shared)
  ball = Snowball(people, lifted)
  expect ball.heads == heads
  for person, remaining in after {
    expect remaining.is_empty() or ball.routes.route(person) == remaining
    expect ball.is_rerouted(person) == (not remaining.is_empty() and remaining != before[person])

    route = if remaining.is_empty() { before[person] } else { remaining }
    head = if route.size < 2 { none } else { route[..min(shared, route.size)].last() }
    expect ball.branch(person).map(it => heads[it]) == head
  }
}

// The ranking as README.md gives it. This lifts each person in turn, and sees who loses their
// route.
fn plain_ranking(
  people: [Person],
  lifted: [Size],
  date: Date,
  counting: Counting,
) -> List<Standing> {
  before = best_routes(people, lifted)
  var standings = List<Standing>()
  for person in 0..people.size {
    after = best_routes(people, lifted + [person])
    cost = everyone(people.size).count(other => {
      is_gone = people[other].left is some(day) and not (date < day)
      other != person
        and people[other].joined <= date
        and not before[other].is_empty()
        and after[other].is_empty()
        and not (is_gone and counting == :still_singing)
    })

    if cost > 0 { standings.push(Standing { person, cost }) }
  }

  standings.sorted_by(it => -it.cost)
}

test "on any date, under either choice, the ranking is what lifting each person in turn gives" (
  seeds: List<Seed>,
  lifts: List<u8>,
  stop: u8,
  counting: Counting,
) {
  people = grown_from(seeds[..min(seeds.size, 12)])
  lifted = lifts[..min(lifts.size, 1)].map(it => Size(1 + Int(it) % 12))
  stops = stops_of(people).reversed()
  if stops.is_empty() { return }
  shown = stops[Int(stop) % stops.size]
  census = Census(people, shown.date, counting)
  expect census.joined == shown.joined
  expect Snowball(people, lifted).dependence.ranking(census)
    == plain_ranking(people, lifted, shown.date, counting)
}

// How many each person had brought in by this day of March.
fn figures(
  people: [Person],
  lifted: List<Size> = [],
  day: Int = 31,
  counting: Counting = :everyone,
) -> List<Size?> {
  (ball, census) = (Snowball(people, lifted), Census(people, march(day), counting))
  everyone(people.size).map(it => ball.brought_in(it, census))
}

test "only those who are in the ball on the date shown have a figure, or add to one" {
  expect figures(choir()) == [5, 2, 2, 0, 0, none, 0]
  expect figures(choir(), day: 4) == [3, 1, 1, 0, none, none, none]
  expect figures(choir(), lifted: [1]) == [3, none, 2, 0, none, none, 0]
  expect figures(choir(), lifted: [0]).all(it => it is none)
}

test "someone with two inviters is in the figures of both, and once in any figure above them" {
  people = [founder(1), singer(2, [0]), singer(2, [0]), singer(3, [1, 2]), singer(4, [3, 0])]
  expect figures(people) == [4, 2, 2, 1, 0]
}

test "people who invited each other on one day each count the other, and never themselves" {
  expect figures([founder(1), singer(2, [2]), singer(2, [0, 1]), singer(3, [1])]) == [3, 2, 2, 0]
  expect figures([founder(1, [1]), singer(1, [0])]) == [1, 1]
}

test "a late invitation brings nobody in, even if they're in the ball by another route" {
  expect figures([founder(1), singer(2, [0, 2]), singer(3, [0]), singer(4, [1])]) == [3, 1, 0, 0]
}

test "a founder who was invited is brought in like anyone else, but not through a lifted person" {
  people = [founder(1), singer(2, [0]), founder(3, [1]), singer(4, [2])]
  expect figures(people) == [3, 2, 1, 0]
  expect figures(people, lifted: [1]) == [0, none, 1, 0]
}

test "with Still singing a leaver doesn't count, but those whom they brought in do" {
  people = [founder(1), Person { ..singer(2, [0]), left: march(5) }, singer(3, [1])]
  expect figures(people, day: 4, counting: :still_singing) == [2, 1, 0]
  expect figures(people, day: 5, counting: :still_singing) == [1, 1, 0]
  expect figures(people, day: 5) == [2, 1, 0]
}

test "a choir in which everyone invited all who came later has no figure above its size" {
  people = List.filled_by(70, it => if it == 0 { founder(1) } else { singer(2, everyone(it)) })
  expect figures(people) == List.filled_by(70, it => some(Size(69 - it)))
}

// The ball as it's shown, for working out figures on paper.
data Paper { people: List<Person>, in_ball: List<Size>, counted: List<Size> }

fn Paper.new(people: [Person], lifted: [Size], date: Date, counting: Counting) -> Paper {
  best = best_routes(people, lifted)
  in_ball = everyone(people.size).filter(it => people[it].joined <= date and best[it].size > 0)
  counted = in_ball.filter(it => {
    counting == :everyone or not (people[it].left is some(day) and not (date < day))
  })

  Paper { people, in_ball, counted }
}

fn Paper.guests(self, host: Size) -> List<Size> {
  @in_ball.filter(it => {
    it != host
      and @people[it].inviters.has(host)
      and not (@people[it].joined < @people[host].joined)
  })
}

// One for each guest who counts, plus that guest's own sum. This counts someone once for each chain
// that leads to them, and never ends if two people invited each other.
fn Paper.sum(self, host: Size) -> Int {
  @guests(host).sum(it => @sum(it) + if @counted.has(it) { 1 } else { 0 })
}

// Follows the same invitations as the sum, and ticks off each name. Gives how many were met again.
fn Paper.tick_off(self, host: Size, edit ticked: List<Size>) -> Int {
  var repeats = 0
  for guest in @guests(host) {
    if ticked.has(guest) {
      repeats += 1
    } else {
      ticked.push(guest)
      repeats += @tick_off(guest, edit ticked)
    }
  }

  repeats
}

test "a figure is the sum done by hand, with nobody counted twice, and is never below the cost" (
  tangle: Tangle,
  stop: u8,
  counting: Counting,
) {
  lifted = tangle.lifted()
  for people in [tangle.people(), grown_from(tangle.seeds)] {
    stops = stops_of(people).reversed()
    if stops.is_empty() { continue }
    date = stops[Int(stop) % stops.size].date
    (ball, census) = (Snowball(people, lifted), Census(people, date, counting))
    paper = Paper(people, lifted, date, counting)
    for person in 0..people.size {
      figure = ball.brought_in(person, census)
      expect (figure is not none) == paper.in_ball.has(person)
      brought = figure else continue

      var ticked: List<Size> = [person]
      if paper.tick_off(person, edit ticked) == 0 { expect brought == paper.sum(person) }
      expect brought == ticked[1..].count(it => paper.counted.has(it))
      expect brought >= ball.dependence.cost(person, census)
    }
  }
}
