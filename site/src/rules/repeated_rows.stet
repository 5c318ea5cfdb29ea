// Some lists have a row for each invitation, so the rows for one person make one member. They have
// to agree on that person's dates.
import unicode { name_key }
import ./roster { Member, Roster }
import ./unreadable { on_line }

// Each kind of apostrophe once made a different name. So an `old_download` may have an entry for
// each spelling of one person, with a joining date of its own, and it still has to open.
pub type Origin = old_download | other

// An old download is known by its first line, which has no Left. Text that's typed or pasted has no
// "\r".
pub fn origin_of(text: Str) -> Origin {
  unmarked = text.strip_prefix("\u{feff}") else text
  if unmarked.starts_with("Name,Joined,Invited by,Founder\r\n") { :old_download } else { :other }
}

pub fn add_row(edit choir: Roster, row: Member, line: Size, origin: Origin) {
  if choir.find(row.name) is some(known) { refuse_other_dates(known, row, line, origin) }
  choir.merge(row)
}

fn refuse_other_dates(known: Member, row: Member, line: Size, origin: Origin) {
  if known.joined != row.joined and not were_two_entries(known, row, origin) {
    fail on_line(line, "{known.name} already joined on {known.joined}. Two people need two names")
  }

  if known.left is some(left) and row.left is some(other) and other != left {
    fail on_line(line, "{known.name} already left on {left}. A member has one leaving date")
  }
}

// An old record filed its members by `name_key`, which tells the apostrophes apart.
fn were_two_entries(known: Member, row: Member, origin: Origin) -> Bool {
  origin == :old_download and name_key(known.name) != name_key(row.name)
}
