// The invitations that carry no credit, and the members who have no route. These are about the
// whole record, whatever date the ball is at.
import icons { Icon }
import ../state/explorer
import ../state/record
import ./name_lists { marked }
import ./wording { Apart, InSentence, explained }

pub view Flags() {
  people = explorer.ball.people
  loose = explorer.ball.those(:loose, people.size)

  if record.network.flags.is_empty() { <p class="muted">"No invitation is flagged."</p> }
  <ul class="flags">
    for number, flag in record.network.flags key number {
      <li><Icon name={icons.flag}/><span><Apart pieces={explained(people, flag)}/></span></li>
    }
  </ul>
  if not loose.is_empty() {
    <p class="loose">
      <b>"No route in: "</b><InSentence names={loose.map(it => marked(it))}/>"."
    </p>
    <p class="muted">
      "No chain of invitations reaches them from a founder, so the ball rolls past."
    </p>
  }
}
