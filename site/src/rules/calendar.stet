// The stops on the slider and the hill: one for each day on which somebody joined or left.
import time { Date }
import ./census { joined_by }
import ./routes { Person, is_in_order_of_joining }

// A day on which somebody joined or left, and how many had joined by its end.
pub data Stop { date: Date, joined: Size }

pub fn stops_of(people: [Person]) -> List<Stop> {
  proved require is_in_order_of_joining(people)

  // Each stop takes in exactly those who had joined by its date.
  claim every stop in result {
    0 < stop.joined <= people.size
      and (any person in people { person.joined == stop.date or person.left == stop.date })
      and every position, person in people {
        (position < stop.joined) == (person.joined <= stop.date)
      }
  }

  // Each day on which somebody joined or left has one stop, in order.
  claim every person in people { result.any(stop => stop.date == person.joined) }
  claim every person in people {
    if person.left is some(day) { result.any(stop => stop.date == day) }
  }

  claim every number in 1..result.size { result[number - 1].date < result[number].date }

  dates_of(people).map(date => Stop { date, joined: joined_by(people, date) })
}

// Each day on which somebody joined or left, in order.
fn dates_of(people: [Person]) -> List<Date> {
  claim every date in result {
    any person in people { person.joined == date or person.left == date }
  }

  claim every person in people { result.has(person.joined) }
  claim every person in people {
    if person.left is some(day) { result.has(day) }
  }

  claim every number in 1..result.size { result[number - 1] < result[number] }

  var dates = people.map(it => it.joined) + people.filter_map(it => it.left)
  dates.sort()
  dates.dedup()
  dates
}
