// The part of the page where the record is kept.
import icons { Icon }
import ../rules/roster { Member }
import ../state/record
import ./member_form { MemberForm }
import ./members { Members }

type Chore = idle | adding | correcting(Member)

var chore = Chore.idle

pub fn add_member() { @chore = :adding }

pub fn correct_member(name: Str) {
  if record.choir.find(name) is some(member) { @chore = :correcting(member) }
}

pub view Ledger() {
  <section id="record" class="ledger" aria-label="The record">
    <header>
      <hgroup>
        <h2>{record.choir.title}</h2>
        <p>
          "{record.choir.members.size.with_noun("member", "members")}, kept only in this browser"
        </p>
      </hgroup>
      <Tools/>
    </header>
    <Members on.pick={correct_member(value)}/>
  </section>
  match @chore {
    :idle => {}
    :adding => <MemberForm original={none} on.close={@chore = :idle}/>
    :correcting(member) => <MemberForm original={member} on.close={@chore = :idle}/>
  }
}

view Tools() {
  <div class="row">
    <button
      class="ghost icon"
      aria-label="Undo"
      data-tip="Undo"
      disabled={not record.can_undo}
      on.click={record.step_back()}
    >
      <Icon name={icons.undo_2}/>
    </button>
    <button
      class="ghost icon"
      aria-label="Redo"
      data-tip="Redo"
      disabled={not record.can_redo}
      on.click={record.step_forward()}
    >
      <Icon name={icons.redo_2}/>
    </button>
    <button class="primary" on.click={add_member()}>
      <Icon name={icons.user_plus}/>"Add a member"
    </button>
  </div>
}
