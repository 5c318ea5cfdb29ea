// Splits a list's text into rows of cells.
import csv
import unicode
import ./stray_quotes { refuse_hidden_rows }
import ./unreadable { on_line }

// A row that isn't blank.
pub data Line { number: Size, cells: List<Text> }

pub fn rows_of(text: Str) -> List<Line> {
  separator = separator_of(text)
  var reader = csv.reader(text, separator), rows = List<Line>()
  while (reader.next() catch e { fail on_line(e.line, e.kind.message().text()) }) {
    refuse_hidden_rows(reader.row, reader.line, separator)
    cells = reader.row.map(cell => csv.unescape_formula(unicode.trim(cell)))
    if cells.any(cell => not cell.is_empty()) { rows.push(Line { number: reader.line, cells }) }
  }

  rows
}

// The first separator settles it. A count would be misled by the semicolons between inviters.
fn separator_of(text: Str) -> csv.Separator {
  match text.bytes.first_where(byte => byte is ',' | ';' | '\t') else ',' {
    '\t' => '\t'
    ';' => ';'
    else => ','
  }
}
