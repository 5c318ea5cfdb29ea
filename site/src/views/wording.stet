// Sentences about the people in the ball.
import locale
import ../rules/network { Flag }
import ../rules/routes { Person }
import ../rules/snowball { Snowball, everyone }

// Gives "Ann, Bo and Cy", or "Ann, Bo and 7 others" if there are more than `most`.
pub fn listed(people: [Person], which: [Size], most: Size = 4) -> Text {
  var names = which.map(it => people[it].name)
  if names.size > most {
    names.truncate(most - 1)
    names.push("{which.size - names.size} others")
  }

  last = names.pop() else return "nobody"
  if names.is_empty() { last } else { "{names.join(", ")} and {last}" }
}

// What happened on the day by whose end `joined` people had joined.
pub fn news(ball: Snowball, joined: Size) -> Text {
  require joined > 0

  newest = ball.people[joined - 1]
  party = everyone(joined).filter(it => ball.people[it].joined == newest.joined)
  if party.size > 1 { return news_of_party(ball, party) }

  match ball.fates[joined - 1] {
    :lifted => "{newest.name} has been lifted out."
    :melted => "Nobody is left to invite {newest.name}."
    :loose => "{newest.name} turns up, with no route from a founder."
    :packed if newest.is_founder => "{newest.name} gets the ball rolling."
    :packed =>
      "{newest.name} joins, invited by {listed(ball.people, ball.inviters_of(joined - 1))}."
  }
}

fn news_of_party(ball: Snowball, party: [Size]) -> Text {
  gathered = party.filter(it => ball.fates[it] == :packed)
  match gathered.size {
    0 => "The ball rolls past {listed(ball.people, party)}."
    1 => "{listed(ball.people, gathered)} joins."
    else => "{listed(ball.people, gathered)} join."
  }
}

pub fn explained(people: [Person], flag: Flag) -> Text {
  invited = people[flag.invited]
  reason = match flag.fault {
    :late(joined) => "{invited.name} joined on {locale.date(invited.joined)}, and {flag.inviter} not until {locale.date(joined)}."
    :unlisted => "{flag.inviter} isn't in the record."
    :own => "People can't invite themselves."
  }

  "{flag.inviter} gets no credit for {invited.name}. {reason}"
}
