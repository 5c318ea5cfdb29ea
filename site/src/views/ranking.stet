// Whose absence would cost the most.
import icons { Icon }
import ../paint/colors { tint_of }
import ../rules/dependence { Standing }
import ../state/explorer
import ../state/selection
import ../state/timeline

pub view Ranking() {
  // A sole founder costs everyone, which is no news, so founders come after the contest.
  live founders = explorer.ranking.filter(it => explorer.ball.people[it.person].is_founder)

  <div class="ranking" tabindex="-1">
    if explorer.contenders.first() is some(leader) {
      <p class="muted">"How many would melt without each person."</p>
      <ol aria-label="Members">
        for standing in explorer.contenders {
          <Rank standing={standing} percent={standing.cost * 100 / leader.cost}/>
        }
      </ol>
    } else {
      <p class="muted">"Nobody in the ball depends on anyone but a founder."</p>
    }
    if not @founders.is_empty() {
      <p class="muted">"And of course, where it all began:"</p>
      <ol aria-label="Founders">
        for standing in @founders { <Rank standing={standing} percent={0}/> }
      </ol>
    }
  </div>
}

view Rank(standing: Standing, percent: Int) {
  person = explorer.ball.people.get(standing.person) else return
  tint = tint_of(explorer.branches[standing.person])

  <li
    style.--tint="oklch(0.76 {tint.chroma} {tint.hue})"
    on.pointermove={if not event.touch { selection.hover(standing.person) }}
    on.pointerleave={selection.hover(none)}
  >
    <span class="cost">"{standing.cost}"</span>
    <button class="name plain" on.click={selection.choose(standing.person)}>{person.name}</button>
    <small>"invited {explorer.ball.invited_by(standing.person, timeline.joined).size}"</small>
    <span class="bar" style.width="{percent}%"></span>
    // The rows move up after a lift, so the second half of a double click would lift someone else.
    <button
      class="lift small"
      aria-label="Lift {person.name}"
      on.click={if event.click_count < 2 { explorer.lift(standing.person) }}
    >
      <Icon name={icons.arrow_up_from_dot}/>"Lift"
    </button>
  </li>
}
