// Whose absence would cost the most.
import icons { Icon }
import ../paint/colors { tint_of }
import ../rules/dependence { Standing }
import ../state/explorer
import ../state/headcount
import ../state/selection

pub view Ranking() {
  // A sole founder costs everyone, which is no news, so founders come after the contest.
  live founders = explorer.ranking.filter(it => explorer.ball.people[it.person].is_founder)

  <div class="ranking" tabindex="-1">
    if explorer.contenders.first() is some(leader) {
      who = if headcount.omits_leavers { "How many who are still singing" } else { "How many" }
      <p class="muted">"{who} would melt without each person."</p>
      <ol aria-label="Members">
        for standing in explorer.contenders {
          <Rank standing={standing} percent={standing.cost * 100 / leader.cost}/>
        }
      </ol>
    } else if explorer.packed.is_empty() {
      <p class="muted">"Nobody is in the ball."</p>
    } else if headcount.census.counted(explorer.packed).is_empty() {
      <p class="muted">
        "Nobody in the ball is still singing, so there's nobody to count. Choose Everyone to count "
        "those who have left."
      </p>
    } else if headcount.omits_leavers {
      <p class="muted">"Nobody in the ball who's still singing depends on anyone but a founder."</p>
    } else {
      <p class="muted">"Nobody in the ball depends on anyone but a founder."</p>
    }
    if not @founders.is_empty() {
      <p class="muted">"And of course, where it all began:"</p>
      <ol aria-label="Founders">
        for standing in @founders { <Rank standing={standing} percent={0}/> }
      </ol>
    }
  </div>
}

view Rank(standing: Standing, percent: Int) {
  person = explorer.ball.people.get(standing.person) else return
  tint = tint_of(explorer.branches[standing.person])

  <li
    style.--tint="{tint.in_list()}"
    on.pointermove={if not event.touch { selection.hover(standing.person) }}
    on.pointerleave={selection.hover(none)}
  >
    <span class="cost">"{standing.cost}"</span>
    <button class="name plain" on.click={selection.choose(standing.person)}>{person.name}</button>
    <small>
      if headcount.census.has_left(standing.person) { <span class="left">"(left)"</span>" " }
      <span>
        "invited {explorer.ball.guests_of(standing.person, headcount.census.joined).size}"
      </span>
    </small>
    <span class="bar" style.width="{percent}%"></span>
    <button
      class="lift small"
      aria-label="Lift {person.name}"
      on.click={explorer.lift(standing.person)}
    >
      <Icon name={icons.arrow_up_from_dot}/>"Lift"
    </button>
  </li>
}
