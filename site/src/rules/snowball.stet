// All that the page knows about a choir while some of its members are lifted out.
import time { Date }
import ./brought_in { brought_in_by, chains_stay_in_ball, dependents_were_brought_in, leads_to }
import ./census { Census, Counting }
import ./dependence { Dependence, Standing, is_costliest_first }
import ./lineage { Lineage, lifting_shortens_no_route }
import ./routes {
  Person, are_inviters_listed, carries_credit, has_route, is_in_order_of_joining,
  late_and_repeated_invitations_change_nothing, lifting_lets_nobody_in, melted_by, reached,
}

// Someone who's `loose` never had a route from a founder, so they never stuck to the ball.
pub type Fate = packed | lifted | melted | loose

// `first_routes` are those that people have when nobody is lifted out, and `routes` those that
// remain. `heads` has the head of each branch.
pub type Snowball {
  pub readonly people: List<Person>,
  pub readonly lifted: List<Size>,
  pub readonly fates: List<Fate>,
  pub readonly first_routes: Lineage,
  pub readonly routes: Lineage,
  pub readonly heads: List<Size>,
  pub readonly dependence: Dependence,
  fork: Size,
}
  // Its dependence is that of its own people and lifts.
  claim @dependence.dependents.size == @people.size
  claim every person in 0..@people.size {
    @dependence.dependents[person] == melted_by(@people, @lifted, person)
  }
  // So are its routes.
  claim @first_routes.is_shortest(@people, []) and @routes.is_shortest(@people, @lifted)
  // Everyone up to the first fork is the head of a branch.
  claim @fork >= 1 and @fork == @first_routes.first_fork()
  claim every person in 0..@people.size {
    @heads.has(person) == (1 <= @first_routes.depths[person] <= @fork)
  }
  claim @fates.size == @people.size
  claim every person in 0..@people.size {
    (@fates[person] == :packed) == has_route(@people, @lifted, person)
  }

pub fn Snowball.new(people: [Person], lifted: [Size]) -> Snowball {
  proved require are_inviters_listed(people)
  claim result.people == people and result.fates.size == people.size
  claim result.lifted == lifted
  claim terminates
  claim every person in 0..people.size {
    (result.fates[person] == :packed) == has_route(people, lifted, person)
  }

  claim every person in 0..people.size {
    (result.fates[person] == :melted)
      == (not lifted.has(person)
        and has_route(people, [], person)
        and not has_route(people, lifted, person))
  }

  claim every person in 0..people.size { (result.fates[person] == :lifted) == lifted.has(person) }
  claim every person in 0..people.size {
    (result.fates[person] == :loose)
      == (not lifted.has(person) and not has_route(people, [], person))
  }

  prove every person in 0..people.size {
    if has_route(people, lifted, person) { has_route(people, [], person) }
  } by {
    lifting_lets_nobody_in(people, lifted, person)
  }

  first_routes = Lineage(people, [])
  fork = first_routes.first_fork()
  Snowball {
    people,
    lifted,
    fates: fates_of(people, lifted),
    routes: Lineage(people, lifted),
    heads: everyone(people.size).filter(it => first_routes.head(it, fork) == it),
    first_routes,
    fork,
    dependence: Dependence(people, lifted),
  }
}

fn fates_of(people: [Person], lifted: [Size]) -> List<Fate> {
  was_in = reached(people, [])
  is_in = reached(people, lifted)
  List.filled_by(people.size, it => fate(lifted.has(it), was_in[it], is_in[it]))
}

table fate(is_lifted: Bool, was_in: Bool, is_in: Bool) -> Fate {
  _     | _     | true  => :packed
  true  | _     | false => :lifted
  false | true  | false => :melted
  false | false | false => :loose
}

pub fn everyone(count: Size) -> List<Size> { List.filled_by(count, it => it) }

// Those among the first `joined` people who have this fate.
pub fn Snowball.those(self, wanted: Fate, joined: Size) -> List<Size> {
  require joined <= @fates.size
  claim every person in 0..joined { result.has(person) == (@fates[person] == wanted) }
  claim result.size == @fates[..joined].count(it => it == wanted)

  var found = List<Size>()
  for person in 0..joined {
    if @fates[person] == wanted { found.push(person) }
  }

  found
}

// Each of these people once, in order of joining.
pub fn Snowball.roll_call(self, which: [Size]) -> List<Size> {
  claim every person: Size {
    result.has(person) == (person < @people.size and which.has(person))
  }

  claim every later in 0..result.size {
    every earlier in 0..later { result[earlier] < result[later] }
  }

  wanted = Set.of(which)
  everyone(@people.size).filter(it => wanted.has(it))
}

// How many of those who count would melt if this one were lifted out too.
spec fn Snowball.at_stake(self, person: Size, census: Census) -> Int {
  census.counted(melted_by(@people, @lifted, person)).size
}

// A cost is the number of those who'd melt without that person, and had joined by the date shown.
// With Still singing, it's just those of them who hadn't left by then.
pub proof fn cost_is_exact(ball: Snowball, person: Size, date: Date, counting: Counting) {
  require is_in_order_of_joining(ball.people) and person < ball.people.size

  spec census = Census(ball.people, date, counting)
  spec lost = census.counted(ball.dependence.dependents[person])
  claim ball.dependence.cost(person, census) == lost.size
  claim if melted_by(ball.people, ball.lifted, person) returns _ {
    every position, other in ball.people {
      lost.has(position)
        == (position != person
          and has_route(ball.people, ball.lifted, position)
          and not has_route(ball.people, ball.lifted + [person], position)
          and other.joined <= date
          and not (counting == :still_singing and other.left is some(day) and day <= date))
    }
  }

  // Each is a member, and counts once.
  claim every it in lost { it < ball.people.size }
  claim every later in 0..lost.size {
    every earlier in 0..later { lost[earlier] < lost[later] }
  }
}

// How many of those who count this person brought in. Only those in the ball have such a figure.
pub fn Snowball.brought_in(self, person: Size, census: Census) -> Size? {
  require person < @people.size
  claim (result is not none) == (person < census.joined and has_route(@people, @lifted, person))
  claim terminates

  // Nobody's figure is less than their cost.
  claim if result is some(figure) { figure >= @dependence.cost(person, census) }

  if person >= census.joined or @fates[person] != :packed { return none }
  brought = census.counted(brought_in_by(@people, @lifted, person))

  // Everyone in the cost is in the figure too.
  spec lost = census.counted(@dependence.dependents[person])
  prove every it in lost { brought.has(it) } by {
    dependents_were_brought_in(@people, @lifted, person, it)
  }

  proof pigeonhole(lost, it => it, brought)
  brought.size
}

// A figure is the number of others to whom a chain of invitations leads from that person, and who
// had joined by the date shown. With Still singing, it's just those of them who hadn't left by
// then.
pub proof fn figure_is_exact(ball: Snowball, person: Size, date: Date, counting: Counting) {
  require is_in_order_of_joining(ball.people) and person < ball.people.size

  spec census = Census(ball.people, date, counting)
  spec brought = census.counted(brought_in_by(ball.people, ball.lifted, person))
  claim if ball.brought_in(person, census) is some(figure) { figure == brought.size }
  claim every position, other in ball.people {
    brought.has(position)
      == (position != person
        and leads_to(ball.people, ball.lifted, person, position)
        and other.joined <= date
        and not (counting == :still_singing and other.left is some(day) and day <= date))
  }

  // Each is a member, and counts once.
  claim every it in brought { it < ball.people.size }
  claim every later in 0..brought.size {
    every earlier in 0..later { brought[earlier] < brought[later] }
  }

  // Nobody who's lifted, has melted or has no route adds to a figure.
  claim every it in brought {
    if ball.fates[person] == :packed { ball.fates[it] == :packed }
  } by {
    if ball.fates[person] == :packed { chains_stay_in_ball(ball.people, ball.lifted, person, it) }
  }
}

// The ranking of those who have joined, without the founders.
pub fn Snowball.contenders(self, census: Census) -> List<Standing> {
  require census.joined <= @people.size
  claim every it: Standing {
    result.has(it)
      == (it.person < census.joined
        and not @people[it.person].is_founder
        and it.cost == @at_stake(it.person, census)
        and it.cost > 0)
  }

  claim is_costliest_first(result)

  @dependence.ranking(census).filter(it => not @people[it.person].is_founder)
}

// Founders aside, all whose absence would cost more than nothing, and no less than anyone else's.
pub fn Snowball.most_missed(self, census: Census) -> List<Standing> {
  require census.joined <= @people.size
  claim every it: Standing {
    result.has(it)
      == (it.person < census.joined
        and not @people[it.person].is_founder
        and it.cost == @at_stake(it.person, census)
        and it.cost > 0
        and every rival in 0..census.joined {
          @people[rival].is_founder or @at_stake(rival, census) <= it.cost
        })
  }

  contenders = @contenders(census)
  most = contenders.first()?.cost else return []

  // Any rival who costs somebody is a contender, and no contender beats the first.
  prove every it in contenders { it.cost <= most }
  prove every rival in 0..census.joined {
    if not @people[rival].is_founder and @at_stake(rival, census) > 0 {
      @at_stake(rival, census) <= most
    }
  } by {
    prove contenders.has(Standing { person: rival, cost: @dependence.cost(rival, census) })
  }

  contenders.filter(it => it.cost == most)
}

// The number of the branch that colors someone. Those who are out of the ball keep the one that
// they had.
pub fn Snowball.branch(self, person: Size) -> Size? {
  require person < @people.size

  // Even someone who's been saved by another route has a color, and it's that route's.
  claim if @fates[person] == :packed {
    if result is some(number) {
      @heads[number] == @routes.head(person, @fork) and not @people[person].is_founder
    } else {
      @people[person].is_founder
    }
  }

  if @fates[person] != :packed { return @heads.find(try @first_routes.head(person, @fork)) }

  head = try @routes.head(person, @fork)
  proof lifting_shortens_no_route(@people, @lifted, @first_routes, @routes, head)
  @heads.find(head)
}

// Whether someone is still in the ball, though their first route has been cut.
pub fn Snowball.is_rerouted(self, person: Size) -> Bool {
  @fates[person] == :packed and @first_routes.route(person).any(it => @lifted.has(it))
}

// Those among the first `joined` people whom this one invited, leaving out what's flagged.
pub fn Snowball.guests_of(self, inviter: Size, joined: Size) -> List<Size> {
  everyone(joined).filter(it => @inviters_of(it).has(inviter))
}

// Those who invited this person, leaving out what's flagged.
pub fn Snowball.inviters_of(self, invited: Size) -> List<Size> {
  @people[invited].inviters.filter(
    it => it != invited and carries_credit(@people[it], @people[invited])
  )
}

// Leaving isn't lifting. Whatever anyone's leaving date is, the same people are in the ball, and
// the same people melt.
pub proof fn leaving_changes_no_fate(one: [Person], other: [Person], lifted: [Size], person: Size) {
  require are_inviters_listed(one) and are_inviters_listed(other)
  require one.size == other.size and person < one.size
  require every p in 0..one.size {
    one[p].joined == other[p].joined
      and one[p].is_founder == other[p].is_founder
      and one[p].inviters == other[p].inviters
  }

  claim if Snowball(one, lifted) returns ball and Snowball(other, lifted) returns twin {
    ball.fates[person] == twin.fates[person]
  }

  late_and_repeated_invitations_change_nothing(one, other, lifted, person)

  // Who melts also depends on who had a route before the lifts.
  late_and_repeated_invitations_change_nothing(one, other, [], person)
}
