// Writes the record as a CSV file, which sheet.stet can read back.
import csv
import ./roster { Roster }
import ./sheet { headings }

pub fn write(choir: Roster) -> Text {
  // With nobody marked, the order of the rows will pick the founder, so it mustn't go by name.
  members = if choir.members.any((_, it) => it.is_founder) {
    choir.in_order_of_joining()
  } else {
    choir.members.values().sorted_by(it => it.joined)
  }

  var writer = csv.Writer.for_people(',')
  writer.write_row(headings)
  for member in members {
    founder = if member.is_founder { "yes" } else { "" }
    left = if member.left is some(day) { "{day}" } else { "" }
    writer.write_row([member.name, "{member.joined}", member.invited_by.join("; "), founder, left])
  }

  // Excel needs this mark to read accents.
  "\u{feff}{writer.take_text()}"
}
