// One person's place in the ball.
import icons { Icon }
import locale
import ../rules/census { Split }
import ../state/explorer
import ../state/headcount
import ../state/listings { Listing }
import ../state/selection
import ./ledger
import ./name_lists { Expandable, MoreLeft, Names }

pub view Profile(person: Size) {
  ball = explorer.ball
  member = ball.people.get(person) else return

  <section class="profile" aria-label="About {member.name}">
    <header>
      <h2>{member.name}</h2>
      <button class="ghost small" on.click={ledger.correct_member(member.name)}>
        <Icon name={icons.pencil}/>"Edit"
      </button>
      <button class="ghost icon small" aria-label="Close" on.click={selection.clear()}>
        <Icon name={icons.x}/>
      </button>
    </header>
    <dl>
      <dt>"Joined"</dt>
      <dd>
        {locale.date(member.joined)} if member.is_founder { ", as a founder" }
      </dd>
      if member.left is some(day) {
        <dt>
          if headcount.census.has_left(person) { "Left" } else { "Leaves" }
        </dt>
        <dd>{locale.date(day)}</dd>
      }
      <dt>"Invited by"</dt>
      <Contacts listing={:inviters} which={ball.inviters_of(person)}/>
      <dt>"Invited"</dt>
      <Contacts listing={:invited} which={ball.guests_of(person, headcount.census.joined)}/>
      if ball.brought_in(person, headcount.census) is some(count) {
        <dt>"Brought in"</dt>
        <dd>
          "{count}" if headcount.omits_leavers { " still singing" }
        </dd>
      }
      if ball.fates[person] == :packed and not member.is_founder {
        <dt>"Route"</dt>
        <dd>
          for step, link in ball.routes.route(person) key step {
            if step > 0 { " → " }
            <bdi>{ball.people[link].name}</bdi>
          }
        </dd>
      }
    </dl>
    match ball.fates[person] {
      :packed => <Stakes person={person} name={member.name}/>
      :lifted => <button on.click={explorer.put_back(person)}>"Put {member.name} back"</button>
      :melted => <p>"{member.name} has melted, with no route left from a founder."</p>
      :loose => <p>"{member.name} has no route from a founder, so never stuck to the ball."</p>
    }
  </section>
}

view Contacts(listing: Listing, which: [Size]) {
  <dd>
    <Expandable listing={listing} which={which} title="{which.size} members">
      <Names listing={listing} which={which}/>
    </Expandable>
  </dd>
}

view Stakes(person: Size, name: Str) {
  dependents = explorer.ball.dependence.dependents.get(person) else return
  Split { named, leavers } = headcount.census.split(dependents)

  if named.is_empty() and leavers > 0 {
    <p>
      <b>"Nobody who's still singing"</b>
      " would melt without {name}, but {leavers.with_noun("who has left", "who have left")} would."
    </p>
  } else {
    who = if leavers == 0 { "{named.size}" } else { "{named.size} who are still singing" }
    <Expandable listing={:at_stake} which={named} title="{who} would melt without {name}">
      <p>
        <b>
          if named.is_empty() { "Nobody" } else { <Names listing={:at_stake} which={named}/> }
        </b>
        " would melt without {name}."
      </p>
    </Expandable>
    <MoreLeft count={leavers}/>
  }
  <button class="primary" on.click={explorer.lift(person)}>
    <Icon name={icons.arrow_up_from_dot}/>"Lift {name} out"
  </button>
}
