// The part of the page where the record is kept.
import browser
import icons { Icon }
import widgets/menus { Menu, MenuItem }
import ../rules/download
import ../rules/roster { Member }
import ../rules/sample
import ../state/record
import ./choir_forms { NewChoirForm, RenameForm, replace_record }
import ./member_form { MemberForm }
import ./members { Members }

type Chore = idle | adding | correcting(Member) | starting | renaming

var chore = Chore.idle

pub fn add_member() { @chore = :adding }

pub fn start_choir() { @chore = :starting }

pub fn correct_member(name: Str) {
  if record.choir.find(name) is some(member) { @chore = :correcting(member) }
}

fn download_csv() {
  Files.download(File([download.write(record.choir)], "{record.choir.title}.csv"))
}

action load_sample() {
  skip if running

  _ = await replace_record(sample.choir())
}

pub view Ledger() {
  <section id="record" class="ledger" aria-label="The record">
    <header>
      <hgroup>
        <h2>{record.choir.title}</h2>
        <p>
          "{record.choir.members.size.with_noun("member", "members")}, kept only in this browser"
        </p>
      </hgroup>
      <Tools/>
    </header>
    <Members on.pick={correct_member(value)}/>
  </section>
  match @chore {
    :idle => {}
    :starting => <NewChoirForm on.close={@chore = :idle}/>
    :renaming => <RenameForm on.close={@chore = :idle}/>
    :adding => <MemberForm original={none} on.close={@chore = :idle}/>
    :correcting(member) => <MemberForm original={member} on.close={@chore = :idle}/>
  }
}

view Tools() {
  <div class="row">
    <button
      class="ghost icon"
      aria-label="Undo"
      data-tip="Undo"
      disabled={not record.can_undo}
      on.click={record.step_back()}
    >
      <Icon name={icons.undo_2}/>
    </button>
    <button
      class="ghost icon"
      aria-label="Redo"
      data-tip="Redo"
      disabled={not record.can_redo}
      on.click={record.step_forward()}
    >
      <Icon name={icons.redo_2}/>
    </button>
    <Menu aria-label="More" class="ghost icon">
      view label() { <Icon name={icons.ellipsis}/> }
      <MenuItem on.click={@chore = :renaming}>"Rename the choir"</MenuItem>
      <MenuItem on.click={download_csv()}>"Download as CSV"</MenuItem>
      <MenuItem on.click={load_sample()}>"Go back to the sample"</MenuItem>
    </Menu>
    <button class="primary" on.click={add_member()}>
      <Icon name={icons.user_plus}/>"Add a member"
    </button>
  </div>
}
