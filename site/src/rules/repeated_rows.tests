import time { Date }
import ./choirs { march, member, members_in, refusal, with_leavers }
import ./sheet { read }

test "a member counts once, whichever kind of space was pasted into their rows" {
  space = each("\u{a0}", "\u{202f}", "\u{3000}", " \u{a0}")
  rows = "Ann Lee,2025-03-01\nAnn{space}Lee,2025-03-01\nBo,2025-03-02,Ann{space}Lee"
  expected = [member("Ann Lee", 1, is_founder: true), member("Bo", 2, "Ann Lee")]
  expect members_in(rows) == expected
  expect members_in(rows.replace(",", "{space},{space}")) == expected
}

test "a member counts once, whichever apostrophe is on their rows, and keeps the first spelling" {
  mark = each("'", "‘", "ʼ")
  rows = "Ann,2025-03-01\nO’Neil,2025-03-02,Ann\nO{mark}Neil,2025-03-02,Bo"
  expect members_in(rows) == [member("Ann", 1, is_founder: true), member("O’Neil", 2, "Ann; Bo")]
}

test "two spellings have to agree on the date, except in a download of an old record" {
  rows = "Name,Joined,Invited by,Founder\nO'Neil,2025-03-01,,\nO’Neil,2025-03-02,Bo,yes\n"
  refused = "Line 3: O'Neil already joined on 2025-03-01. Two people need two names."
  expect refusal(rows) == refused

  download = each("", "\u{feff}") + rows.replace("\n", "\r\n")
  expect members_in(download) == [member("O'Neil", 1, "Bo", is_founder: true)]
  expect refusal(download.replace("O’Neil", "o'neil")) == refused

  // No record that has a Left column ever listed someone twice.
  expect refusal(download.replace("Founder", "Founder,Left")) == refused
}

test "a second row with no leaving date adds its inviter, and keeps the date" {
  choir = read("{with_leavers}\nCy,2026-01-13,Bo,,", "")
  expect choir.find("Cy")?.invited_by == ["Ann", "Bo"]
  expect choir.find("Cy")?.left == Date.parse("2026-02-10")
}

test "on one person's rows, a blank gives way to a date, and the first to disagree is refused" (
  first: u8,
  rest: List<u8>,
) {
  days = ([first] + rest).map(it => [0, 0, 5, 5, 5, 6][Int(it) % 6])
  list = days.map(it => "Ann,2025-03-01,,,{if it == 0 { "" } else { "{march(it)}" }}").join("\n")
  given = days.first_where(it => it != 0)
  if days.find_where(it => it != 0 and it != given) is some(row) {
    expect refusal(list).starts_with("Line {row + 1}: Ann already left")
  } else {
    expect members_in(list).map(it => it.left) == [given.map(it => march(it))]
  }
}
