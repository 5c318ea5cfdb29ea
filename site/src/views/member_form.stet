// The dialog in which a member is added or corrected.
import locale
import time { Date }
import widgets/combobox { MultiSelect, Option }
import widgets/dialog
import ../rules/network { Network }
import ../rules/roster { Member, NameTaken, Outdated, are_in_order, read_name }
import ../rules/typed_names { chips_for, names_to_save, suggestions_for }
import ../state/record
import ./wording { Apart, explained }

fn as_chip(name: Str) -> Option { Option { value: name, label: name } }

// The field would hide a suggestion that had a chip's value. Only labels are read back from it.
fn as_suggestion(name: Str) -> Option { Option { value: "suggested, {name}", label: name } }

// What would be flagged if this member were saved.
fn warnings(original: Member?, member: Member) -> List<List<Text>> {
  var trial = copy record.choir
  trial.save(original, member) catch _ { return [] }
  outcome = Network(trial)
  outcome.flags
    .filter(it => outcome.find(member.name) == it.invited)
    .map(it => explained(outcome.people, it))
}

// `original` is none for a new member.
pub view MemberForm(original: Member?, on.close) {
  var name: Text = original?.name else ""
  var joined: Date? = if original is some(it) { it.joined } else { locale.local_date(Clock.now()) }
  var left: Date? = original?.left
  var inviters = (original?.invited_by else []).map(it => record.choir.as_shown(it))
  var is_founder =
    original?.is_founder else (not record.choir.members.any((_, it) => it.is_founder))
  var search = ""
  var problem = ""
  var times_cleared = 0

  live suggestions = suggestions_for(record.network, @search, @name, @inviters)

  fn entered() -> Member? {
    if not are_in_order(try @joined, @left) { return none }
    Member {
      name: try read_name(@name),
      joined: try @joined,
      left: @left,
      invited_by: names_to_save(record.network, @inviters),
      is_founder: @is_founder,
    }
  }

  // A date that's half typed is none already, so the field is replaced to be rid of it.
  fn clear_left() {
    (@left, @problem) = (none, "")
    @times_cleared += 1
  }

  fn save() {
    if @joined is some(day) and not are_in_order(day, @left) {
      @problem = "The leaving date can't be before the joining date."
      return
    }

    member = entered() else {
      @problem = "Give a date, and a name that has no comma or semicolon."
      return
    }

    record.change((edit choir) => choir.save(original, member)) catch refusal {
      @problem = match refusal {
        NameTaken(it) =>
          "{it.name} is already in the record. If this is someone else, add an initial."
        Outdated(it) => "{it.name}'s entry has changed in another tab, so this wasn't saved. Cancel, and edit it afresh."
      }

      return
    }

    on.close()
  }

  <dialog.AlertDialog aria-label="Member" on.close={on.close()}>
    <form on.submit={save()} on.input={@problem = ""}>
      <h2>
        if original is some(it) { "Edit {it.name}" } else { "A new member" }
      </h2>
      <label>"Name" <input required autofocus autocomplete="off" value={edit @name}/></label>
      <label>"Joined on" <input type="date" required value={edit @joined}/></label>
      <div class="stack" style.--gap="6px">
        <label for="left">"Left on"</label>
        <div class="row">
          <input
            id="left"
            type="date"
            key={@times_cleared}
            style.flex="1"
            value={edit @left}
            on.invalid={@problem = "That leaving date can't be read. Correct it, or clear it."}
          />
          // Not every phone's date picker can empty its field.
          <button type="button" aria-label="Clear the leaving date" on.click={clear_left()}>
            "Clear"
          </button>
        </div>
        <small class="muted">"Leave this blank while they're still singing."</small>
      </div>
      <div class="stack" style.--gap="6px">
        <label for="inviters">"Everyone who invited them"</label>
        <MultiSelect
          id="inviters"
          allows_custom={true}
          no_options=""
          chosen={@inviters.map(it => as_chip(it))}
          options={@suggestions.map(it => as_suggestion(it))}
          on.search={@search = value}
          on.change={@inviters = chips_for(record.network, value.map(it => it.label))}
        />
      </div>
      <label>
        <input type="checkbox" checked={edit @is_founder}/>"A founder, who needed no invitation"
      </label>
      if entered() is some(member) {
        for number, warning in warnings(original, member) key number {
          <p class="alert warning"><span><Apart pieces={warning}/></span></p>
        }
      }
      if not @problem.is_empty() { <p class="alert danger" role="alert">{@problem}</p> }
      <footer>
        <button type="button" on.click={on.close()}>"Cancel"</button>
        <button class="primary">"Save"</button>
      </footer>
    </form>
  </dialog.AlertDialog>
}
