// The answer that the roll leads up to.
import ../state/explorer
import ../state/headcount
import ./wording { listed }

pub view Verdict() {
  most = explorer.most_missed.first()?.cost else return
  leaders = explorer.most_missed.map(it => it.person)

  <div class="verdict" role="status">
    <p>"Founders aside, the most missed"</p>
    <p class="who" class.several={leaders.size > 1}>{listed(explorer.ball.people, leaders)}</p>
    <p>
      if headcount.omits_leavers {
        {most.with_noun("who's still singing has", "who are still singing have")}
      } else {
        {most.with_noun("member has", "members have")}
      }
      " no other way in"
      if leaders.size > 1 { ", for each" }
    </p>
  </div>
}
