// The record, as a table.
import fields
import icons { Icon }
import locale
import time { Date }
import extra/data_table { actions_column, column }
import widgets/toasts
import ../rules/roster { is_same_name }
import ../state/record
import ../state/selection

pub data Entry { name: Text, joined: Date, left: Date?, invited_by: Text }
pub Entry is fields.Fields

live entries = record.choir.in_order_of_joining().map(it => Entry {
  name: it.name,
  joined: it.joined,
  left: it.left,
  invited_by: it.invited_by.join(", "),
})

fn delete(name: Str) {
  record.change((edit choir) => choir.delete(name))
  toasts.show("Deleted {name}, and any invitations that they sent.")
}

fn find_in_ball(name: Str) {
  selection.choose(record.network.find(name))
  Window.scroll_into_view("story")
}

pub view Members(on.pick: Text) {
  live columns = [
    column("name", "Name"),
    column("joined", "Joined"),
    column("left", "Left"),
    column("invited_by", "Invited by", cell_class: "wrap"),
    actions_column("Actions", width: 104),
  ]
  live table = data_table.table(@entries, it => it.name, @columns, default_sort: "-joined")

  <data_table.Search table={@table}/>
  <data_table.Table
    table={@table}
    label="Members"
    empty="Nobody is here yet. Add the founder first."
  >
    view cell(entry, field) {
      match field {
        "name" => <button
          class="link"
          aria-label="Find {entry.name}"
          on.click={find_in_ball(entry.name)}
        >
          {entry.name}
        </button>
        "joined" => "{locale.date(entry.joined)}"
        "left" => if entry.left is some(day) { "{locale.date(day)}" }
        "invited_by" => <Inviters name={entry.name}/>
        "actions" => {
          <span class="actions">
            <button
              class="ghost icon small"
              aria-label="Edit {entry.name}"
              data-tip="Edit"
              on.click={on.pick(entry.name)}
            >
              <Icon name={icons.pencil}/>
            </button>
            <button
              class="ghost icon small"
              aria-label="Delete {entry.name}"
              data-tip="Delete"
              on.click={delete(entry.name)}
            >
              <Icon name={icons.trash_2}/>
            </button>
          </span>
        }
        else => "{@table.cell_text(entry, field)}"
      }
    }
  </data_table.Table>
  <data_table.Footer table={@table}/>
}

view Inviters(name: Str) {
  member = record.choir.find(name) else return
  position = record.network.find(name)
  flags = record.network.flags.filter(it => position == it.invited)

  <span class="row inviters" style.--gap="6px">
    if member.is_founder { <span class="badge warning">"Founder"</span> }
    for typed in member.invited_by {
      inviter = record.choir.as_shown(typed)
      match flags.first_where(it => is_same_name(it.inviter, inviter))?.fault {
        none => <span class="badge">{inviter}</span>
        some(:late(_)) => <span class="badge danger">"{inviter}, who joined later"</span>
        some(:unlisted) => <span class="badge danger">"{inviter}, who isn't listed"</span>
        some(:own) => <span class="badge danger">"Themselves"</span>
      }
    }
  </span>
}
