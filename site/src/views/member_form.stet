// The dialog in which a member is added or corrected.
import locale
import text_search
import time { Date }
import widgets/combobox { MultiSelect, Option }
import widgets/dialog
import ../rules/network { Network }
import ../rules/roster {
  Member, Name, NameTaken, Outdated, are_in_order, is_same_name, member_key, read_name, read_names,
}
import ../state/record
import ./wording { Apart, explained }

const most_suggestions = 50

fn as_option(name: Str) -> Option { Option { value: name, label: name } }

// A member's name is taken as it stands, since a saved record may have any kind of space in one.
fn names_in(option: Option) -> List<Name> {
  if record.choir.find(option.value) is some(member) {
    [member.name]
  } else {
    read_names(option.value)
  }
}

// The member whose whole name was typed, with any spaces between its words.
fn member_named(typed: Str) -> Text? {
  if record.choir.find(typed) is some(member) { return member.name }
  record.invitations.people.first_where(it => reads_as(typed, it.name))?.name
}

fn reads_as(typed: Str, name: Str) -> Bool {
  read_name(typed) is some(one) and read_name(name) is some(other) and is_same_name(one, other)
}

// One chip for each person, which has a member's own spelling.
fn once_each(chosen: [Option]) -> List<Option> {
  names = chosen.map(it => member_named(it.value) else it.value.trim())
  Map.of(names, it => (member_key(it), it)).map((_, name) => as_option(name))
}

// Enter takes the first suggestion. So there are none until a name is begun, and someone whose
// whole name was typed comes first, even if they're chosen already or are the member in the form.
fn suggestions_for(typed: Str, own_name: Str, chosen: [Option]) -> List<Option> {
  if read_name(typed) is none { return [] }

  whole: Text? = if reads_as(typed, own_name) { own_name.trim() } else { member_named(typed) }
  var taken = Set.of(chosen.map(it => member_key(it.value)))
  _ = taken.add(member_key(own_name))
  var names = record.invitations.people.map(it => it.name)
  names.retain(it => {
    text_search.contains(it, typed) and not taken.has(member_key(it)) and it != whole
  })

  names.sort()
  var options = names.map(it => as_option(it))

  // The field hides an option that has a chip's value, so this has a space for `once_each` to drop.
  if whole is some(name) { options.insert(0, Option { value: "{name} ", label: name }) }
  options.truncate(most_suggestions)
  options
}

// What would be flagged if this member were saved.
fn warnings(original: Member?, member: Member) -> List<List<Text>> {
  var trial = copy record.choir
  trial.save(original, member) catch _ { return [] }
  outcome = Network(trial)
  outcome.flags
    .filter(it => outcome.find(member.name) == it.invited)
    .map(it => explained(outcome.people, it))
}

// `original` is none for a new member.
pub view MemberForm(original: Member?, on.close) {
  var name: Text = original?.name else ""
  var joined: Date? = if original is some(it) { it.joined } else { locale.local_date(Clock.now()) }
  var left: Date? = original?.left
  var inviters = (original?.invited_by else []).map(it => as_option(record.choir.as_shown(it)))
  var is_founder =
    original?.is_founder else (not record.choir.members.any((_, it) => it.is_founder))
  var search = ""
  var problem = ""
  var times_cleared = 0

  live suggestions = suggestions_for(@search, @name, @inviters)

  fn entered() -> Member? {
    if not are_in_order(try @joined, @left) { return none }
    Member {
      name: try read_name(@name),
      joined: try @joined,
      left: @left,
      invited_by: @inviters.flat_map(it => names_in(it)),
      is_founder: @is_founder,
    }
  }

  // A date that's half typed is none already, so the field is replaced to be rid of it.
  fn clear_left() {
    (@left, @problem) = (none, "")
    @times_cleared += 1
  }

  fn save() {
    if @joined is some(day) and not are_in_order(day, @left) {
      @problem = "The leaving date can't be before the joining date."
      return
    }

    member = entered() else {
      @problem = "Give a date, and a name that has no comma or semicolon."
      return
    }

    record.change((edit choir) => choir.save(original, member)) catch refusal {
      @problem = match refusal {
        NameTaken(it) =>
          "{it.name} is already in the record. If this is someone else, add an initial."
        Outdated(it) => "{it.name}'s entry has changed in another tab, so this wasn't saved. Cancel, and edit it afresh."
      }

      return
    }

    on.close()
  }

  <dialog.AlertDialog aria-label="Member" on.close={on.close()}>
    <form on.submit={save()} on.input={@problem = ""}>
      <h2>
        if original is some(it) { "Edit {it.name}" } else { "A new member" }
      </h2>
      <label>"Name" <input required autofocus autocomplete="off" value={edit @name}/></label>
      <label>"Joined on" <input type="date" required value={edit @joined}/></label>
      <div class="stack" style.--gap="6px">
        <label for="left">"Left on"</label>
        <div class="row">
          <input
            id="left"
            type="date"
            key={@times_cleared}
            style.flex="1"
            value={edit @left}
            on.invalid={@problem = "That leaving date can't be read. Correct it, or clear it."}
          />
          // Not every phone's date picker can empty its field.
          <button type="button" aria-label="Clear the leaving date" on.click={clear_left()}>
            "Clear"
          </button>
        </div>
        <small class="muted">"Leave this blank while they're still singing."</small>
      </div>
      <div class="stack" style.--gap="6px">
        <label for="inviters">"Everyone who invited them"</label>
        <MultiSelect
          id="inviters"
          allows_custom={true}
          no_options=""
          chosen={@inviters}
          options={@suggestions}
          on.search={@search = value}
          on.change={@inviters = once_each(value)}
        />
      </div>
      <label>
        <input type="checkbox" checked={edit @is_founder}/>"A founder, who needed no invitation"
      </label>
      if entered() is some(member) {
        for number, warning in warnings(original, member) key number {
          <p class="alert warning"><span><Apart pieces={warning}/></span></p>
        }
      }
      if not @problem.is_empty() { <p class="alert danger" role="alert">{@problem}</p> }
      <footer>
        <button type="button" on.click={on.close()}>"Cancel"</button>
        <button class="primary">"Save"</button>
      </footer>
    </form>
  </dialog.AlertDialog>
}
