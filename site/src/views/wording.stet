// Sentences about the people in the ball.
import locale
import ../rules/network { Flag }
import ../rules/routes { Person, carries_credit }
import ../rules/snowball { Snowball }

// Gives "Ann, Bo and Cy", or "Ann, Bo and 7 others" if there are more than `most`.
pub fn listed(people: [Person], which: [Size], most: Size = 4) -> Text {
  var names = which.map(it => people[it].name)
  if names.size > most {
    names.truncate(most - 1)
    names.push("{which.size - names.size} others")
  }

  last = names.pop() else return "nobody"
  if names.is_empty() { last } else { "{names.join(", ")} and {last}" }
}

// What happened on the day by whose end `joined` people had joined.
pub fn news(ball: Snowball, joined: Size) -> Text {
  require joined > 0

  newest = ball.people[joined - 1]
  party = snowball.everyone(joined).filter(it => ball.people[it].joined == newest.joined)
  if party.size > 1 { return "{listed(ball.people, party)} join." }
  if ball.fates[joined - 1] == :lifted { return "{newest.name} has been lifted out." }
  if ball.fates[joined - 1] == :melted { return "Nobody is left to invite {newest.name}." }
  if newest.is_founder { return "{newest.name} gets the ball rolling." }
  if ball.fates[joined - 1] == :loose {
    return "{newest.name} turns up, with no route from a founder."
  }

  "{newest.name} joins, invited by {listed(ball.people, ball.inviters_of(joined - 1))}."
}

pub fn explained(people: [Person], flag: Flag) -> Text {
  invited = people[flag.invited]
  reason = match flag.fault {
    :late(joined) => "{invited.name} joined on {locale.date(invited.joined)}, and {flag.inviter} not until {locale.date(joined)}."
    :unlisted => "{flag.inviter} isn't in the record."
    :own => "People can't invite themselves."
  }

  "{flag.inviter} gets no credit for {invited.name}. {reason}"
}
