// Who depends on whom, and whose absence would cost the most.
import ./census { Census }
import ./routes { Person, melted_by }

// Each list has an item for each person. Their `dependents` would melt without them, and their
// `holder` is the nearest person on whom they depend, whose lump they sit in.
pub type Dependence { pub readonly dependents: List<List<Size>>, pub readonly holders: List<Size?> }
  claim are_nearest(@holders, @dependents)

// Whether everyone who depends on anyone is held by the one of those who holds up the fewest.
spec fn are_nearest(holders: [Size?], dependents: [List<Size>]) -> Bool {
  holders.size == dependents.size and every person in 0..holders.size {
    is_nearest(holders[person], person, dependents, dependents.size)
  }
}

// This only weighs the first `count` people.
spec fn is_nearest(holder: Size?, person: Size, dependents: [List<Size>], count: Int) -> Bool {
  nearest = holder else return every other in 0..count { not dependents[other].has(person) }
  nearest < dependents.size and dependents[nearest].has(person) and every other in 0..count {
    if dependents[other].has(person) { dependents[nearest].size <= dependents[other].size }
  }
}

pub fn Dependence.new(people: [Person], absent: [Size]) -> Dependence {
  claim result.dependents.size == people.size
  claim every person in 0..people.size {
    result.dependents[person] == melted_by(people, absent, person)
  }

  dependents = List.filled_by(people.size, person => melted_by(people, absent, person))
  Dependence { holders: nearest_holders(dependents), dependents }
}

// All who hold someone up lie along one route, so the nearest is the one who holds up the fewest.
fn nearest_holders(dependents: [List<Size>]) -> List<Size?> {
  var holders = List<Size?>.filled(dependents.size, none)
  for holder, held in dependents {
    for done, person in held {
      invariant every p in 0..holders.size { is_nearest(holders[p], p, dependents, holder) }
      invariant every p in held[..done] {
        p < holders.size and holders[p] is some(it) and dependents[it].size <= held.size
      }

      if holders[person] is some(other) and dependents[other].size < held.size { continue }
      holders[person] = holder
    }
  }

  holders
}

// Everyone on whom this person depends, nearest first.
pub fn Dependence.holders_of(self, person: Size) -> List<Size> {
  var found = List<Size>()
  while @holders[found.last() else person] is some(holder) { found.push(holder) }
  found
}

// How many of the first `joined` people would melt without this one, whether or not they've left.
pub fn Dependence.lump_size(self, person: Size, joined: Size) -> Size {
  require person < @dependents.size
  claim result == @dependents[person].filter(dependent => dependent < joined).size

  @dependents[person].count(dependent => dependent < joined)
}

// How many of those who count would melt without this person.
pub fn Dependence.cost(self, person: Size, census: Census) -> Size {
  require person < @dependents.size
  claim result == census.counted(@dependents[person]).size

  @dependents[person].count(dependent => census.counts(dependent))
}

pub data Standing { key person: Size, cost: Size }

// Those who tie have to be in order of joining, so no standing can be there twice.
pub spec fn is_costliest_first(standings: [Standing]) -> Bool {
  every place, lower in standings {
    every above in 0..place {
      standings[above].cost > lower.cost
        or (standings[above].cost == lower.cost and standings[above].person < lower.person)
    }
  }
}

// Everyone who has joined and whose absence would cost somebody, costliest first.
pub fn Dependence.ranking(self, census: Census) -> List<Standing> {
  require census.joined <= @dependents.size
  claim every it in result {
    it.person < census.joined and it.cost == @cost(it.person, census) and it.cost > 0
  }

  claim every person in 0..census.joined {
    @cost(person, census) == 0 or result.has(Standing { person, cost: @cost(person, census) })
  }

  claim is_costliest_first(result)

  var standings = List<Standing>()
  for person in 0..census.joined {
    invariant every it in standings { it.person < person }
    invariant every later in 0..standings.size {
      every earlier in 0..later { standings[earlier].person != standings[later].person }
    }

    cost = @cost(person, census)
    if cost > 0 { standings.push(Standing { person, cost }) }
  }

  standings.sort_by(it => (-it.cost, it.person))
  standings
}
