import json
import unicode
import ./choirs { Entry, Mention, march, member, roster_of }

expect read_name("  Mary   Ann ") == "Mary Ann"
expect read_name(" ") is none and read_name("Smith, Jo") is none
expect read_names("Ann;; Bo , Cy;") == ["Ann", "Bo", "Cy"]

fn trio() -> Roster {
  roster_of([
    member("Zoë", 1, is_founder: true),
    member("Bo", 1, "Zoë"),
    member("Al", 2, "zoë; Bo; BO"),
  ])
}

test "a name can't be listed twice, however it's typed" {
  var choir = trio()
  expect choir.add(member("ZOE\u{308}", 9)) fails NameTaken { name: "Zoë" }
  expect choir.correct("Al", member("bo", 2)) fails NameTaken { name: "Bo" }
  expect choir == trio()
}

const apostrophes: List<Text> = ["'", "’", "‘", "ʼ"]

test "a name is the same with any apostrophes, wherever they are, and differs without them" (
  pieces: List<(Text, u8, u8)>,
) {
  one = pieces.map(it => it.0 + apostrophes[Int(it.1) % 4]).join("")
  other = pieces.map(it => it.0 + apostrophes[Int(it.2) % 4]).join("")
  expect is_same_name(one, other)
  expect is_same_name(one, pieces.map(it => it.0).join("")) == pieces.is_empty()
}

test "an inviter is kept once" { expect trio().find("al")?.invited_by == ["zoë", "Bo"] }

test "invitations follow a change of name" {
  var choir = trio()
  choir.correct("Zoë", member("Zed", 1))
  expect choir.find("Zoë") is none and choir.find("Al")?.invited_by == ["Zed", "Bo"]
}

test "a deleted member's invitations go with them" {
  var choir = trio()
  choir.delete("Zoë")
  expect choir.in_order_of_joining() == [member("Bo", 1), member("Al", 2, "Bo")]
}

test "members are in order of joining, with a founder first on their day" {
  expect trio().in_order_of_joining().map(it => it.name) == ["Zoë", "Bo", "Al"]
}

type Change = add(Entry) | correct(Mention, Entry) | delete(Mention)

// A plain list of entries, in which people are told apart by number.
data Ledger { entries: List<Entry> = [] }

fn Ledger.has(self, who: Size) -> Bool { @entries.any(it => it.who() == who) }

// Returns false if the change is refused.
fn Ledger.make(edit self, change: Change) -> Bool {
  match change {
    :add(entry) => {
      if @has(entry.who()) { return false }
      @entries.push(entry)
    }
    :correct(original, entry) => {
      if entry.who() != original.who() and @has(entry.who()) { return false }
      @entries.retain(it => it.who() != original.who())
      @entries.push(entry)
      for edit invited in @entries {
        for edit mention in invited.invited_by {
          if mention.who() == original.who() {
            mention = Mention { person: entry.person, spelling: 0 }
          }
        }
      }
    }
    :delete(deleted) => {
      @entries.retain(it => it.who() != deleted.who())
      for edit invited in @entries { invited.invited_by.retain(it => it.who() != deleted.who()) }
    }
  }

  true
}

fn is_accepted(edit choir: Roster, change: Change) -> Bool {
  match change {
    :add(entry) => choir.add(entry.member()) catch _ { return false }
    :correct(original, entry) => choir.correct(original.spelled(), entry.member()) catch _ {
      return false
    }
    :delete(deleted) => choir.delete(deleted.spelled())
  }

  true
}

test "any run of edits agrees with a plain list, and keeps each inviter once" (
  changes: List<Change>,
) {
  var choir = Roster(""), ledger = Ledger {}
  for change in changes {
    expect is_accepted(edit choir, change) == ledger.make(change)
    expect choir.members.size == ledger.entries.size
    for entry in ledger.entries {
      once_each = Entry { ..entry, invited_by: entry.inviters() }
      expect choir.find(entry.name()) == once_each.member()
    }
  }
}

// Who someone is after a change that was accepted.
fn Change.successor_of(self, who: Size) -> Size? {
  match self {
    :correct(original, entry) if original.who() == who => entry.who()
    :delete(deleted) if deleted.who() == who => none
    else => who
  }
}

test "everyone can be followed through any edit, and back through its undoing" (
  changes: List<Change>,
) {
  var choir = Roster(""), ledger = Ledger {}
  for change in changes {
    (before, entries) = (copy choir, copy ledger.entries)
    if not (is_accepted(edit choir, change) and ledger.make(change)) { continue }
    for entry in entries {
      successor = ledger.entries.first_where(it => it.who() == change.successor_of(entry.who()))
      expect choir.name_now(before, entry.name()) == successor?.name()
      if successor is some(it) { expect before.name_now(choir, it.name()) == entry.name() }
    }
  }
}

// An entry as the page saved it while each apostrophe made a different name. There are three people
// with four spellings each, and a fourth who's never listed. The model tells them apart by number.
data OldEntry { person: u8, mark: u8, date: u8, role: u8, invited_by: List<(u8, u8)> }

fn spelled(who: Int, mark: u8) -> Text { "P{who} O{apostrophes[Int(mark) % 4]}Neil" }

fn OldEntry.who(self) -> Int { Int(@person) % 3 }
fn OldEntry.name(self) -> Text { spelled(@who(), @mark) }
fn OldEntry.day(self) -> Int { 1 + Int(@date) % 3 }
fn OldEntry.is_founder(self) -> Bool { @role % 4 == 1 }
fn OldEntry.inviters(self) -> List<Int> { @invited_by.map(it => Int(it.0) % 4) }

fn OldEntry.saved(self) -> Text {
  inviters: List<Text> = @invited_by.map(it => spelled(Int(it.0) % 4, it.1))
  `"`
    + unicode.name_key(@name())
    + `":{"name":`
    + json.encode(@name())
    + `,"joined":"`
    + "{march(@day())}"
    + `","invited_by":`
    + json.encode(inviters)
    + `,"is_founder":`
    + "{@is_founder()}"
    + "}"
}

test "any record from before opens with each person once, and with no invitation lost" (
  written: List<OldEntry>,
) {
  entries = Map.of(written, it => (it.name(), it)).values()
  saved = `{"title":"The Larks","members":{` + entries.map(it => it.saved()).join(",") + "}}"
  choir = json.try_decode<Roster>(saved) else panic("it opened before")
  expect choir.title == "The Larks"
  expect choir.members.size == Set.of(entries.map(it => it.who())).size
  for entry in entries {
    theirs = entries.filter(it => it.who() == entry.who())
    earliest = theirs.filter(it => theirs.all(other => it.day() <= other.day()))
    found = choir.find(entry.name()) else panic("nobody is lost")
    expect earliest.any(it => it.name() == found.name and march(it.day()) == found.joined)
    expect found.is_founder == theirs.any(it => it.is_founder()) and found.left is none
    for who in 0..4 {
      is_named = theirs.any(it => it.inviters().has(who))
      expect found.invited_by.count(it => it.starts_with("P{who} ")) == if is_named { 1 } else { 0 }
    }
  }

  expect json.try_decode<Roster>(json.encode(choir)) == choir
}

test "a saved leaving date reads back, and one before the joining date is damage" {
  choir = roster_of([Member { ..member("Ann", 2), left: march(3) }])
  expect json.try_decode<Roster>(json.encode(choir)) == choir
  expect json.try_decode<Roster>(json.encode(choir).replace("03-03", "03-01")) is none
}
