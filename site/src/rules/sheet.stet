// Reads a roster from a list, by finding its columns and reading the cells under them.
import time { Date }
import ./founder { supply_founder }
import ./repeated_rows { add_row, origin_of }
import ./roster { Member, Roster, are_in_order, read_name, read_names }
import ./rows { Line, rows_of }
import ./unreadable { Unreadable, on_line }

pub const headings: List<Text> = ["Name", "Joined", "Invited by", "Founder", "Left"]

// `columns` has the headings, and `rows` the rest.
data Sheet { columns: List<Text>, rows: List<Line> }

// Columns are found by their headings if there are any, and are otherwise in the order above.
fn sheet_in(text: Str) -> Sheet {
  var sheet = Sheet { columns: headings, rows: rows_of(text) }
  if sheet.rows.first() is some(first) and column_of("Name", first.cells) is not none {
    if column_of("Joined", first.cells) is none or column_of("Invited by", first.cells) is none {
      fail on_line(first.number, "the headings need to include Name, Joined and Invited by")
    }

    sheet.columns = sheet.rows.remove(0).cells
  }

  sheet
}

fn column_of(heading: Str, columns: [Text]) -> Size? {
  columns.find_where(it => it.equals_no_case_ascii(heading))
}

pub fn read(text: Str, title: Str) -> Roster {
  Sheet { columns, rows } = sheet_in(text)
  origin = origin_of(text)
  var choir = Roster(title)
  for Line { number: line, cells } in rows {
    if cells.size > columns.size and cells[columns.size..].any(it => not it.is_empty()) {
      fail on_line(line, "there are too many cells. Put semicolons between inviters")
    }

    add_row(edit choir, read_member(cells, columns, line), line, origin)
  }

  if choir.members.is_empty() {
    fail Unreadable { reason: "There are no members in that list." }
  }

  supply_founder(edit choir)
  choir
}

// Columns are numbered from 1, and a heading may be blank.
pub data Column { number: Size, heading: Text }

// The columns that have something in them which `read` leaves out.
pub fn unread_columns(text: Str) -> List<Column> {
  Sheet { columns, rows } = sheet_in(text)
  used = headings.filter_map(it => column_of(it, columns))
  var unread = List<Column>()
  for position, heading in columns {
    is_filled = rows.any(row => row.cells.get(position) is some(cell) and not cell.is_empty())
    if is_filled and not used.has(position) {
      unread.push(Column { number: position + 1, heading })
    }
  }

  unread
}

fn read_member(cells: [Text], columns: [Text], line: Size) -> Member {
  name = read_name(cell_under("Name", cells, columns))
    else fail on_line(line, "a name can't be blank, or have a comma or a semicolon")
  joined = Date.parse(cell_under("Joined", cells, columns))
    else fail on_line(line, "{name} needs a date that's written like 2026-03-14")
  is_founder = match cell_under("Founder", cells, columns).lower_ascii() {
    "yes" | "y" | "x" | "true" | "founder" => true
    "" | "no" | "n" | "false" => false
    else => fail on_line(line, "Founder has to be yes or blank. Put semicolons between inviters")
  }

  leaving = cell_under("Left", cells, columns)
  left = Date.parse(leaving)
  if left is none and not leaving.is_empty() {
    fail on_line(line, "{name}'s leaving date has to be blank, or written like 2026-03-14")
  }

  if not are_in_order(joined, left) {
    fail on_line(line, "{name} can't leave before joining, on {joined}")
  }

  Member {
    name,
    joined,
    left,
    is_founder,
    invited_by: read_names(cell_under("Invited by", cells, columns)),
  }
}

fn cell_under(heading: Str, cells: [Text], columns: [Text]) -> Text {
  position = column_of(heading, columns) else return ""
  cells.get(position) else ""
}
