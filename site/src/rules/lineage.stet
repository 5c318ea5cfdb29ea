// Picks one route back to a founder for each person, which is the one that colors them.
import ./routes { Person, carries_credit }

// A person's sponsor is the inviter on their shortest route. If routes tie, it's the inviter who
// joined first. Founders have none, and nor do those who have no route.
pub type Lineage { pub readonly sponsors: List<Size?> }

pub fn Lineage.new(people: [Person], absent: [Size]) -> Lineage {
  var sponsors = List<Size?>.filled(people.size, none)
  var is_in = List.filled_by(people.size, it => people[it].is_founder and not absent.has(it))

  // Each round finds those who are one invitation further from a founder.
  loop {
    var found = List<Size>()
    for position, person in people {
      if is_in[position] or absent.has(position) { continue }
      sponsors[position] =
        person.inviters.filter(it => is_in[it] and carries_credit(people[it], person)).min()
      if sponsors[position] is not none { found.push(position) }
    }

    if found.is_empty() { return Lineage { sponsors } }
    for position in found { is_in[position] = true }
  }
}

// The people from a founder down to this one.
pub fn Lineage.route(self, person: Size) -> List<Size> {
  var route: List<Size> = [person]
  while @sponsors[route[route.size - 1]] is some(sponsor) { route.push(sponsor) }
  route.reversed()
}

// How many invitations from a founder the routes first part. If a founder only ever invited one
// friend, branches that began any nearer would give the whole ball one color.
pub fn Lineage.first_fork(self) -> Size {
  depths = List.filled_by(@sponsors.size, it => @route(it).size - 1)
  for depth in 1..depths.size {
    if depths.count(it => it == depth) > 1 { return depth }
  }

  1
}

// A branch is named for its head, who is the last on the route up to the fork. A founder has none.
pub fn Lineage.head(self, person: Size, fork: Size) -> Size? {
  route = @route(person)
  if route.size == 1 { none } else { route[min(fork, route.size - 1)] }
}
