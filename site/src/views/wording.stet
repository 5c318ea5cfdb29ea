// Sentences about the people in the ball.
import locale
import ../rules/calendar { Stop }
import ../rules/network { Flag }
import ../rules/routes { Person }
import ../rules/snowball { Snowball, everyone }

// In one text, two names in a right-to-left script change places if no other word is between them.
pub view Apart(pieces: [Text], between: Str = " ") {
  for number, piece in pieces key number {
    if number > 0 { {between} }
    <span dir="ltr">{piece}</span>
  }
}

// Draws "Ann, Bo and Cy". No name has a comma.
pub view InSentence(names: [Text]) {
  sentence = in_sentence(names, names.size)

  <Apart pieces={sentence.split_text(", ").list().map(it => copy it)} between=", "/>
}

// Gives "Ann, Bo and Cy", or "Ann, Bo and 7 others" if there are more than `most`.
pub fn listed(people: [Person], which: [Size], most: Size = 4) -> Text {
  in_sentence(which.map(it => people[it].name), most)
}

fn in_sentence(take names: List<Text>, most: Size) -> Text {
  count = names.size
  if count > most {
    names.truncate(most - 1)
    names.push("{count - names.size} others")
  }

  last = names.pop() else return "nobody"
  if names.is_empty() { last } else { "{names.join(", ")} and {last}" }
}

// Sentences on who joined at this stop, and who left.
pub fn news(ball: Snowball, stop: Stop) -> List<Text> {
  party = everyone(stop.joined).filter(it => ball.people[it].joined == stop.date)
  leavers = everyone(stop.joined).filter(it => ball.people[it].left == stop.date)

  var sentences = List<Text>()
  if party is [newcomer] { sentences.push(news_of_newcomer(ball, newcomer)) }
  if party.size > 1 { sentences.push(news_of_party(ball, party)) }
  if not leavers.is_empty() {
    verb = if leavers.size == 1 { "leaves" } else { "leave" }
    sentences.push("{listed(ball.people, leavers)} {verb}.")
  }

  sentences
}

fn news_of_newcomer(ball: Snowball, person: Size) -> Text {
  newest = ball.people[person]
  match ball.fates[person] {
    :lifted => "{newest.name} has been lifted out."
    :melted => "Nobody is left to invite {newest.name}."
    :loose => "{newest.name} turns up, with no route from a founder."
    :packed if newest.is_founder => "{newest.name} gets the ball rolling."
    :packed => "{newest.name} joins, invited by {listed(ball.people, ball.inviters_of(person))}."
  }
}

fn news_of_party(ball: Snowball, party: [Size]) -> Text {
  gathered = party.filter(it => ball.fates[it] == :packed)
  match gathered.size {
    0 => "The ball rolls past {listed(ball.people, party)}."
    1 => "{listed(ball.people, gathered)} joins."
    else => "{listed(ball.people, gathered)} join."
  }
}

pub fn explained(people: [Person], flag: Flag) -> List<Text> {
  invited = people[flag.invited]
  reason = match flag.fault {
    :late(joined) => "{invited.name} joined on {locale.date(invited.joined)}, and {flag.inviter} not until {locale.date(joined)}."
    :unlisted => "{flag.inviter} isn't in the record."
    :own => "People can't invite themselves."
  }

  ["{flag.inviter} gets no credit for {invited.name}.", reason]
}
