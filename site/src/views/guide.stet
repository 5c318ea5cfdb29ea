// Says what the picture is showing, and what to try next.
import icons { Icon }
import ../paint/colors { tint_of }
import ../rules/census { Split }
import ../rules/snowball { everyone }
import ../state/explorer
import ../state/headcount
import ../state/record
import ./ledger
import ./name_lists { Expandable, MoreLeft, Names }
import ./wording { listed }

pub view Guide() {
  <section class="guide" aria-label="Guide" tabindex="-1">
    if not explorer.ball.people.any(it => it.is_founder) {
      <NoFounder/>
    } else if not explorer.ball.lifted.is_empty() {
      <Aftermath/>
    } else {
      match explorer.mode {
        :whole => <AboutRolling/>
        :sliced => <AboutSlicing/>
        :lumpy => <AboutLumps/>
      }
    }
  </section>
}

view AboutLeavers() {
  if record.has_leaving_dates {
    <p class="leavers">
      "Someone who has left has a dark square in place of a face, and melts into a dark drop."
    </p>
  }
}

view NoFounder() {
  <h2>"It starts with one person"</h2>
  <p>"A snowball needs a founder at its heart. Add one, or edit a member to mark them as one."</p>
  <button class="primary" on.click={ledger.add_member()}>
    <Icon name={icons.crown}/>"Add the founder"
  </button>
}

view AboutRolling() {
  <h2>"Word gets around"</h2>
  <p>
    "Each member adds one layer of snow, colored by their route back to a founder."
    if headcount.omits_leavers { " The key counts those still singing." }
  </p>
  <Branches/>
  <AboutLeavers/>
  <button class="primary" on.click={explorer.show(:sliced)}>
    <Icon name={icons.slice}/>"Slice it open"
  </button>
}

data Branch { key head: Text, number: Size, size: Size }

// The key always shows this many routes, and has the rest behind their count.
const routes_on_show = 12

view Branches() {
  // A route that has anyone on it is kept, even if none of them counts.
  live branches = everyone(explorer.ball.heads.size).filter_map(number => {
    on_route = explorer.packed.filter(it => explorer.branches[it] == number)
    if on_route.is_empty() { return none }
    head = explorer.ball.people[explorer.ball.heads[number]].name
    some(Branch { head, number, size: headcount.census.counted(on_route).size })
  })

  <BranchList branches={@branches[..min(@branches.size, routes_on_show)]}/>
  if @branches.size > routes_on_show {
    <details>
      <summary>{(@branches.size - routes_on_show).with_noun("more route", "more routes")}</summary>
      <BranchList branches={@branches[routes_on_show..]}/>
    </details>
  }
}

view BranchList(branches: [Branch]) {
  <ul class="branches" aria-label="Routes">
    for branch in branches {
      <li style.--tint="{tint_of(branch.number).in_list()}">
        "via {branch.head} " <b>"{branch.size}"</b>
      </li>
    }
  </ul>
}

view AboutSlicing() {
  <h2>"Who invited whom"</h2>
  <ul class="key">
    <li class="route">"The shortest route from a founder"</li>
    <li class="spare">"Another invitation"</li>
    <li class="late">"From a later joiner, so no credit"</li>
  </ul>
  <AboutLeavers/>
  <LiftTheLeader/>
}

view AboutLumps() {
  <h2>"Who depends on whom"</h2>
  <p>
    "Each lump belongs to the person at its top, and holds all who would melt without them."
    if headcount.omits_leavers { " Its number counts those still singing." }
  </p>
  <AboutLeavers/>
  <LiftTheLeader/>
}

view LiftTheLeader() {
  leader = explorer.contenders.first() else return

  <button class="primary" on.click={explorer.lift(leader.person)}>
    <Icon name={icons.arrow_up_from_dot}/>
    "What if {explorer.ball.people[leader.person].name} had never come?"
  </button>
  <p class="hint">"Or pick anyone, or drag them out of the ball."</p>
}

view Aftermath() {
  people = explorer.ball.people

  <div class="aftermath" role="status">
    <h2>"Without {listed(people, explorer.ball.lifted)}"</h2>
    <Melted/>
    <Saved/>
  </div>
  if explorer.mode == :lumpy and not explorer.packed.is_empty() {
    <p>"Each lump now holds those who depend on the person at its top."</p>
  }
  <AboutLeavers/>
  <div class="row">
    for person in explorer.ball.lifted {
      <button on.click={explorer.put_back(person)}>
        <Icon name={icons.arrow_down_to_dot}/>"Put {people[person].name} back"
      </button>
    }
    if explorer.ball.lifted.size > 1 {
      <button class="ghost" on.click={explorer.put_everyone_back()}>"Put everyone back"</button>
    }
  </div>
}

view Melted() {
  Split { named, leavers } = headcount.census.split(explorer.melted)

  if explorer.melted.is_empty() {
    <p><b>"Nobody melts."</b></p>
  } else if named.is_empty() {
    <p>
      <b>"Nobody who's still singing melts,"</b>
      " but {leavers.with_noun("who has left does", "who have left do")}."
    </p>
  } else {
    toll = if leavers == 0 {
      named.size.with_noun("member melts", "members melt")
    } else {
      named.size.with_noun("who's still singing melts", "who are still singing melt")
    }

    <Expandable listing={:melted} which={named} title={toll}>
      <p><b>"{toll}: "</b><Names listing={:melted} which={named}/>"."</p>
    </Expandable>
    <MoreLeft count={leavers}/>
  }
}

view Saved() {
  rerouted = explorer.packed.filter(it => explorer.ball.is_rerouted(it))
  Split { named, leavers } = headcount.census.split(rerouted)

  if not named.is_empty() {
    <Expandable listing={:saved} which={named} title="Saved by another route: {named.size}">
      <p><b>"Saved by another route: "</b><Names listing={:saved} which={named}/>"."</p>
    </Expandable>
    <MoreLeft count={leavers}/>
  } else if leavers > 0 {
    <p>
      <b>"Saved by another route: "</b>
      "nobody who's still singing, but {leavers.with_noun("who has left", "who have left")}."
    </p>
  }
}
