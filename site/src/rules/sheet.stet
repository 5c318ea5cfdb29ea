// Reads a roster from a spreadsheet's rows.
import csv
import time { Date }
import unicode { name_key }
import ./founder { supply_founder }
import ./roster { Member, Roster, are_in_order, read_name, read_names }

pub data Unreadable { reason: Text }

pub const headings: List<Text> = ["Name", "Joined", "Invited by", "Founder", "Left"]

// A row that isn't blank.
data Line { number: Size, cells: List<Text> }

// `columns` has the headings, and `rows` the rest.
data Sheet { columns: List<Text>, rows: List<Line> }

// Columns are found by their headings if there are any, and are otherwise in the order above.
fn sheet_in(text: Str) -> Sheet {
  var sheet = Sheet { columns: headings, rows: rows_of(text) }
  if sheet.rows.first() is some(first) and column_of("Name", first.cells) is not none {
    if column_of("Joined", first.cells) is none or column_of("Invited by", first.cells) is none {
      fail on_line(first.number, "the headings need to include Name, Joined and Invited by")
    }

    sheet.columns = sheet.rows.remove(0).cells
  }

  sheet
}

fn column_of(heading: Str, columns: [Text]) -> Size? {
  columns.find_where(it => it.equals_no_case_ascii(heading))
}

pub fn read(text: Str, title: Str) -> Roster {
  Sheet { columns, rows } = sheet_in(text)
  var choir = Roster(title)
  for Line { number: line, cells } in rows {
    if cells.size > columns.size and cells[columns.size..].any(it => not it.is_empty()) {
      fail on_line(line, "there are too many cells. Put semicolons between inviters")
    }

    merge(edit choir, read_member(cells, columns, line), line, is_old_download(text))
  }

  if choir.members.is_empty() {
    fail Unreadable { reason: "There are no members in that list." }
  }

  supply_founder(edit choir)
  choir
}

// Columns are numbered from 1, and a heading may be blank.
pub data Column { number: Size, heading: Text }

// The columns that have something in them which `read` leaves out.
pub fn unread_columns(text: Str) -> List<Column> {
  Sheet { columns, rows } = sheet_in(text)
  used = headings.filter_map(it => column_of(it, columns))
  var unread = List<Column>()
  for position, heading in columns {
    is_filled = rows.any(row => row.cells.get(position) is some(cell) and not cell.is_empty())
    if is_filled and not used.has(position) {
      unread.push(Column { number: position + 1, heading })
    }
  }

  unread
}

fn on_line(line: Size, reason: Str) -> Unreadable {
  Unreadable { reason: "Line {line}: {reason}." }
}

fn rows_of(text: Str) -> List<Line> {
  separator = separator_of(text)
  var reader = csv.reader(text, separator), rows = List<Line>()
  while (reader.next() catch e { fail on_line(e.line, e.kind.message().text()) }) {
    refuse_hidden_rows(reader.row, reader.line, separator)
    cells = reader.row.map(cell => csv.unescape_formula(unicode.trim(cell)))
    if cells.any(cell => not cell.is_empty()) { rows.push(Line { number: reader.line, cells }) }
  }

  rows
}

// Two stray quotation marks make one cell of the rows between them. The cells mustn't have been
// trimmed, since such a cell often begins with its line break.
fn refuse_hidden_rows(cells: [Text], first_line: Size, separator: u8) {
  advice = "so it may be hiding a member's row. Look for a stray quotation mark (\")"
  var line = first_line
  for cell in cells {
    if not cell.has('\n') and not cell.has('\r') { continue }
    if has_date(cell) {
      fail on_line(line, "a cell runs over several lines and has a date in it, {advice}")
    }

    // This hides a row too, though its date may come after the second mark.
    if is_between_ditto_marks(cell, separator) {
      fail on_line(line, "a cell runs over several lines between two ditto marks, {advice}")
    }

    line += cell.bytes.count(it => it == '\n')
  }
}

// A mark that was meant as a whole cell has a separator or a line break next to it. With a line
// break at both ends, this could be a real note, and any hidden row would have its date inside.
fn is_between_ditto_marks(cell: [u8], separator: u8) -> Bool {
  ends = [cell.first(), cell.last()]
  ends.has(separator) and ends.all(it => it == separator or it is some('\n' | '\r'))
}

// It needn't be a real day, since a hidden row's date may be mistyped.
fn has_date(text: Str) -> Bool {
  text.bytes.map(it => if it.is_digit() { u8('0') } else { it }).contains("0000-00-00")
}

// The first separator settles it. A count would be misled by the semicolons between inviters.
fn separator_of(text: Str) -> csv.Separator {
  match text.bytes.first_where(byte => byte is ',' | ';' | '\t') else ',' {
    '\t' => '\t'
    ';' => ';'
    else => ','
  }
}

fn read_member(cells: [Text], columns: [Text], line: Size) -> Member {
  name = read_name(cell_under("Name", cells, columns))
    else fail on_line(line, "a name can't be blank, or have a comma or a semicolon")
  joined = Date.parse(cell_under("Joined", cells, columns))
    else fail on_line(line, "{name} needs a date that's written like 2026-03-14")
  is_founder = match cell_under("Founder", cells, columns).lower_ascii() {
    "yes" | "y" | "x" | "true" | "founder" => true
    "" | "no" | "n" | "false" => false
    else => fail on_line(line, "Founder has to be yes or blank. Put semicolons between inviters")
  }

  leaving = cell_under("Left", cells, columns)
  left = Date.parse(leaving)
  if left is none and not leaving.is_empty() {
    fail on_line(line, "{name}'s leaving date has to be blank, or written like 2026-03-14")
  }

  if not are_in_order(joined, left) {
    fail on_line(line, "{name} can't leave before joining, on {joined}")
  }

  Member {
    name,
    joined,
    left,
    is_founder,
    invited_by: read_names(cell_under("Invited by", cells, columns)),
  }
}

fn cell_under(heading: Str, cells: [Text], columns: [Text]) -> Text {
  position = column_of(heading, columns) else return ""
  cells.get(position) else ""
}

// Whether this is a file just as the page downloaded it before there was a Left column. Text that's
// typed or pasted has no "\r".
fn is_old_download(text: Str) -> Bool {
  (text.strip_prefix("\u{feff}") else text).starts_with("Name,Joined,Invited by,Founder\r\n")
}

// Some lists have a row for each invitation, so the rows for one person make one member.
fn merge(edit choir: Roster, member: Member, line: Size, is_from_record: Bool) {
  if choir.find(member.name) is some(known) and known.joined != member.joined {
    // An old record could list someone once for each apostrophe, and its download has to open too.
    was_listed_twice = is_from_record and name_key(known.name) != name_key(member.name)
    if not was_listed_twice {
      fail on_line(line, "{known.name} already joined on {known.joined}. Two people need two names")
    }
  }

  if choir.find(member.name) is some(known)
      and known.left is some(left)
      and member.left is some(other)
      and other != left {
    fail on_line(line, "{known.name} already left on {left}. A member has one leaving date")
  }

  choir.merge(member)
}
