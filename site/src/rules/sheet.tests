import ./choirs { march, member, members_in, outcome, refusal, with_leavers }

test "a list reads the same however it's laid out" {
  text = each(
    "Ann, 2025-03-01\n\nBo, 2025-03-02, Ann; Cy\n,,,",
    "Ann\t2025-03-01\t\tyes\r\nBo\t2025-03-02\tAnn, Cy\r\n",
    "Ann;2025-03-01\nBo;2025-03-02;\"Ann; Cy\"",
    "Voice,INVITED BY,Name,Joined\nAlto,Ann; Cy,Bo,2025-03-02\nBass,,Ann,2025-03-01",
    "Ann,2025-03-01\nBo,2025-03-02,Ann\nbo,2025-03-02,Cy\nBo,2025-03-02,Ann",
  )
  expect members_in(text) == [member("Ann", 1, is_founder: true), member("Bo", 2, "Ann; Cy")]
}

test "a mistake is reported with its line" {
  expect refusal(" \n") == "There are no members in that list."
  expect refusal("Ann,2025-03-01\n\nBo,3/2/25")
    == "Line 3: Bo needs a date that's written like 2026-03-14."
  expect refusal("Ann,2025-03-01\nann,2025-03-02")
    == "Line 2: Ann already joined on 2025-03-01. Two people need two names."
  expect refusal(",2025-03-01").starts_with("Line 1: a name can't be blank")
  expect refusal("Cy,2025-03-01,Ann,Bo").starts_with("Line 1: Founder has to be yes or blank")
  expect refusal("Name,Joined,Invited by\nCy,2025-03-01,Ann,Bo")
    .starts_with("Line 2: there are too many")
  expect refusal("Name,Joined,Inviter\nCy,2025-03-01,Ann").starts_with("Line 1: the headings")
  expect refusal("\"Ann,2025-03-01").starts_with("Line 1: ")
}

test "a leaving date is under Left, or in the fifth column, and may be the day of joining" {
  text = each(
    "Ann,2025-03-01,,,2025-03-01\nBo,2025-03-02,Ann",
    "LEFT,Name,Joined,Invited by\n2025-03-01,Ann,2025-03-01\n,Bo,2025-03-02,Ann",
  )
  expect members_in(text).map(it => it.left) == [march(1), none]
  expect members_in(with_leavers.lines()[1..].join("\n")) == members_in(with_leavers)
}

test "a leaving date that's unreadable, too early or someone's second is refused with its line" {
  expect refusal("{with_leavers}\nJo,2026-03-10,Ann,,soon")
    == "Line 10: Jo's leaving date has to be blank, or written like 2026-03-14."
  expect refusal("{with_leavers}\nJo,2026-03-10,Ann,,2026-03-09")
    == "Line 10: Jo can't leave before joining, on 2026-03-10."
  expect refusal("{with_leavers}\nCy,2026-01-13,Bo,,2026-02-17")
    == "Line 10: Cy already left on 2026-02-10. A member has one leaving date."
}

// Each heading, and what Ann and Bo have under it.
const some_columns: List<List<Text>> = [
  ["Name", "Ann", "Bo"],
  ["Joined", "2025-03-01", "2025-03-02"],
  ["Invited by", "", "Ann"],
  ["INVITED BY", "", "Cy"],
  ["Invited by 2", "", "Di"],
  ["Founder", "", "yes"],
  ["Founder?", "yes", ""],
  ["Left", "", "2025-03-09"],
  ["LEFT", "2025-03-08", ""],
  ["", "", "Ed"],
  ["", "", ""],
  ["Voice", "", ""],
]

fn sheet_of(columns: [List<Text>]) -> Text {
  List.filled_by(3, row => columns.map(it => it[row]).join(",")).join("\n")
}

test "whatever is written in a column either counts, or is said to be left out" (
  extras: List<(u8, u8)>,
) {
  var columns: List<List<Text>> = some_columns[..3]
  for (which, place) in extras[..min(extras.size, 6)] {
    columns.insert(Int(place) % (columns.size + 1), some_columns[Int(which) % some_columns.size])
  }

  whole = read(sheet_of(columns), "")
  var lost = List<Size>()
  for position, column in columns {
    var erased = copy columns
    erased[position] = [column[0], "", ""]
    if erased != columns and outcome(sheet_of(erased)) == whole { lost.push(position + 1) }
  }

  expect unread_columns(sheet_of(columns)).map(it => it.number) == lost
}

test "no text makes the reader panic" (text: Text) {
  _ = refusal(text)
  _ = refusal("Ann,2025-03-01,{text}")
  _ = refusal("Ann,2025-03-01,,,{text}")
}
