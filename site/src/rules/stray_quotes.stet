// Two stray quotation marks, such as ditto marks, make one cell of the rows between them. This
// refuses a list in which that may have hidden a member.
import ./unreadable { on_line }

// The cells mustn't have been trimmed, since such a cell often begins with its line break.
pub fn refuse_hidden_rows(cells: [Text], first_line: Size, separator: u8) {
  advice = "so it may be hiding a member's row. Look for a stray quotation mark (\")"
  var line = first_line
  for cell in cells {
    if not cell.has('\n') and not cell.has('\r') { continue }
    if has_date(cell) {
      fail on_line(line, "a cell runs over several lines and has a date in it, {advice}")
    }

    // This hides a row too, though its date may come after the second mark.
    if is_between_ditto_marks(cell, separator) {
      fail on_line(line, "a cell runs over several lines between two ditto marks, {advice}")
    }

    line += cell.bytes.count(it => it == '\n')
  }
}

// A mark that was meant as a whole cell has a separator or a line break next to it. With a line
// break at both ends, this could be a real note, and any hidden row would have its date inside.
fn is_between_ditto_marks(cell: [u8], separator: u8) -> Bool {
  ends = [cell.first(), cell.last()]
  ends.has(separator) and ends.all(it => it == separator or it is some('\n' | '\r'))
}

// It needn't be a real day, since a hidden row's date may be mistyped.
fn has_date(text: Str) -> Bool {
  text.bytes.map(it => if it.is_digit() { u8('0') } else { it }).contains("0000-00-00")
}
