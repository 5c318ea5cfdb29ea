import ./choirs { Entry, first_entries, member, members_in, roster_of }
import ./download
import ./network { Network }
import ./routes { Person }
import ./sheet { read }
import ./snowball { Snowball, everyone }

test "nobody is made a founder if one is marked" {
  expect members_in("Ann,2025-03-01\nBo,2025-03-02,,Yes").map(it => it.is_founder) == [false, true]
}

fn founders_in(text: Str) -> List<Text> {
  members_in(text).filter(it => it.is_founder).map(it => it.name)
}

test "of the earliest whom nobody invited, the founder is the one who's listed first" {
  expect founders_in("Walt,2026-02-03\nZoe,2026-01-06\nAbe,2026-01-06") == ["Zoe"]
  expect founders_in("Zoe,2026-01-06\nAbe,2026-01-06\nzoe,2026-01-06") == ["Zoe"]
}

test "writing a record that has no founder doesn't hand the crown to the first in the alphabet" {
  expect founders_in(download.write(roster_of([member("Zoe", 1), member("Abe", 1)]))) == ["Zoe"]
}

// There are few people and days, so that many rows share one. `role` gives an inviter or a mark.
data Row { person: u8, role: u8 }

const cast: List<Text> = ["Abe", "Kim", "Mo", "Pat", "Uma", "Zoe"]

fn Row.who(self) -> Size { Int(@person) % cast.size }
fn Row.day(self) -> Int { 1 + @who() % 2 }

fn Row.inviter(self) -> Size? {
  if @role % 2 == 1 { Int(@role) / 2 % cast.size } else { none }
}

fn Row.is_marked(self) -> Bool { @role % 32 == 18 }

fn list_of(rows: [Row], names: [Text]) -> Text {
  rows
    .map(row => {
      inviter = if row.inviter() is some(it) { names[it] } else { "" }
      "{names[row.who()]},2025-03-0{row.day()},{inviter},{if row.is_marked() { "yes" } else { "" }}"
    })
    .join("\n")
}

fn Row.has_credit(self, rows: [Row]) -> Bool {
  @inviter() != @who() and rows.any(it => it.who() == @inviter() and it.day() <= @day())
}

// The rule as README.md gives it. It never sees a name.
fn rightful_founders(rows: [Row]) -> List<Size> {
  marked = rows.filter(it => it.is_marked()).map(it => it.who())
  if not marked.is_empty() { return marked }
  for day in 1..=2 {
    for row in rows {
      has_credit = rows.any(it => it.who() == row.who() and it.has_credit(rows))
      if row.day() == day and not has_credit { return [row.who()] }
    }
  }

  []
}

test "the rows settle who the founders are, whatever anyone is called" (
  first: Row,
  rest: List<Row>,
) {
  rows: List<Row> = [first] + rest
  for turn in 0..cast.size {
    names = cast[turn..] + cast[..turn]
    expect Set.of(founders_in(list_of(rows, names)))
      == Set.of(rightful_founders(rows).map(it => names[it]))
  }
}

fn unmarked_list(members: [Member]) -> Text {
  members.map(it => "{it.name},{it.joined},{it.invited_by.join("; ")}").join("\n")
}

// This goes by the flags that the page shows, and not by the rule for founders.
test "adding or removing a flagged invitation never changes who is picked as the founder" (
  first: Entry,
  rest: List<Entry>,
) {
  members = first_entries([first] + rest).map(it => it.member())
  network = Network(read(unmarked_list(members), ""))
  founders = founders_in(unmarked_list(members))
  var remaining = copy members
  for flag in network.flags {
    for edit invited in remaining {
      if network.find(invited.name) == flag.invited {
        invited.invited_by.retain(it => not is_same_name(it, flag.inviter))
      }
    }

    expect founders_in(unmarked_list(remaining)) == founders
  }
}

test "leaving dates never change the founder, a flag, a route, a color or who melts" (
  first: Entry,
  rest: List<Entry>,
  lifts: List<u8>,
) {
  members = first_entries([first] + rest).map(it => it.member())
  dated = members.map(it => {
    "{unmarked_list([it])},,{if it.left is some(day) { "{day}" } else { "" }}"
  })

  (staying, leaving) =
    (Network(read(unmarked_list(members), "")), Network(read(dated.join("\n"), "")))
  expect leaving.people.count(it => it.left is none) == members.count(it => it.left is none)
  expect leaving.people.map(it => Person { ..it, left: none }) == staying.people
  expect leaving.flags == staying.flags

  lifted = lifts[..min(lifts.size, 2)].map(it => Size(Int(it) % members.size))
  (one, other) = (Snowball(staying.people, lifted), Snowball(leaving.people, lifted))
  expect one.fates == other.fates and one.routes == other.routes
  expect one.dependence == other.dependence
  expect everyone(members.size).all(it => one.branch(it) == other.branch(it))
}

test "there's no founder if everyone has an invitation that carries credit" {
  expect founders_in("Ann,2026-01-06,Bo\nBo,2026-01-06,Ann; Cy\nCy,2026-01-13,Bo") == []
}
