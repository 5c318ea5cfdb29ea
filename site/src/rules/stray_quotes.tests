import ./choirs { members_in, outcome, refusal }

// A list with a row for each pair of notes, whose two columns may be anywhere among the others.
data Annotated { notes: List<(u8, u8)>, columns: (u8, u8), separator: u8, is_crlf: Bool }

fn Annotated.text(self, notes: [Text]) -> Text {
  var rows: List<Text> = [@row(["Name", "Joined", "Invited by"], "Voice", "Notes")]
  for number, (one, other) in @notes {
    cells: List<Text> = ["P{number}", "2025-03-01", ""]
    rows.push(@row(cells, notes[Int(one) % notes.size], notes[Int(other) % notes.size]))
  }

  rows.join("\n").replace("\n", if @is_crlf { "\r\n" } else { "\n" })
}

fn Annotated.row(self, take cells: List<Text>, one: Str, other: Str) -> Text {
  cells.insert(Int(@columns.0) % 4, one)
  cells.insert(Int(@columns.1) % 5, other)
  cells.join([",", ";", "\t"][Int(@separator) % 3])
}

test "wherever its ditto marks are, a list that starts has every member" (list: Annotated) {
  choir = outcome(list.text(["", "alto", "\"", "\"two\nlines\""])) else return
  expect choir.members.size == list.notes.size
}

test "ditto marks that hide a member's name, but no date, are refused too" {
  rows = each(
    "Ann,,2025-03-01,\",\nBo,\",2025-03-01,,",
    "Ann,,2025-03-01,\"\nBo,\",2025-03-01",
    "Ann,,2025-03-01,\"\nBo,,1 March,\"",
  )
  expect refusal("Name,Voice,Joined,Notes,Invited by\n{rows}")
    .starts_with("Line 2: a cell runs over several lines between two ditto marks")
}

const harmless_notes: List<Text> = [
  "",
  "2026-06-02",
  "\"back 2026-06-02\"",
  "\"Moved house\n\nin May 2026\"",
  "\"Alto,\ntenor,\"",
  "\"\nAlto, tenor;\tbass\n\"",
  "\"\n2026-06-\n02 or 2026-6-2 or 2026/06/02\n\"",
]

// The last has a date that's mistyped, as a hidden row's might be.
const suspect_notes: List<Text> = [
  "\"2026-05-01\nmoved\"",
  "\"\n2026-05-01\"",
  "\"é2026-05-01T10:00\n\"",
  "\"said \"\"no\"\"\n\n2026-02-30\"",
]

test "a list is refused just where its first cell of several lines with a date starts" (
  list: Annotated,
) {
  if list.notes.is_empty() { return }
  expect members_in(list.text(harmless_notes)).size == list.notes.size

  // A mark in place of each such cell shows where the first one starts.
  (before, rest) = list.text(harmless_notes + suspect_notes.map(_ => "!")).cut('!')
  reason = refusal(list.text(harmless_notes + suspect_notes))
  if rest is none {
    expect reason == "none"
  } else {
    expect reason.starts_with(
      "Line {before.split('\n').list().size}: a cell runs over several lines"
    )
  }
}

test "a heading of several lines with a date is refused too" {
  expect refusal("\nName,Joined,Invited by,\"\nAnn,2025-03-01,,\"\nBo,2025-03-02")
    .starts_with("Line 2: a cell runs over several lines")
}
