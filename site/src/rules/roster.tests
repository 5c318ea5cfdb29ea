import ./choirs { Entry, Mention, member, roster_of }

expect read_name("  Mary   Ann ") == "Mary Ann"
expect read_name(" ") is none and read_name("Smith, Jo") is none
expect read_names("Ann;; Bo , Cy;") == ["Ann", "Bo", "Cy"]

fn trio() -> Roster {
  roster_of([
    member("Zoë", 1, is_founder: true),
    member("Bo", 1, "Zoë"),
    member("Al", 2, "zoë; Bo; BO"),
  ])
}

test "a name can't be listed twice, however it's typed" {
  var choir = trio()
  expect choir.add(member("ZOE\u{308}", 9)) fails NameTaken { name: "Zoë" }
  expect choir.correct("Al", member("bo", 2)) fails NameTaken { name: "Bo" }
  expect choir == trio()
}

test "an inviter is kept once" { expect trio().find("al")?.invited_by == ["zoë", "Bo"] }

test "invitations follow a change of name" {
  var choir = trio()
  choir.correct("Zoë", member("Zed", 1))
  expect choir.find("Zoë") is none and choir.find("Al")?.invited_by == ["Zed", "Bo"]
}

test "a deleted member's invitations go with them" {
  var choir = trio()
  choir.delete("Zoë")
  expect choir.in_order_of_joining() == [member("Bo", 1), member("Al", 2, "Bo")]
}

test "members are in order of joining, with a founder first on their day" {
  expect trio().in_order_of_joining().map(it => it.name) == ["Zoë", "Bo", "Al"]
}

type Change = add(Entry) | correct(Mention, Entry) | delete(Mention)

// A plain list of entries, in which people are told apart by number.
data Ledger { entries: List<Entry> = [] }

fn Ledger.has(self, who: Size) -> Bool { @entries.any(it => it.who() == who) }

// Returns false if the change is refused.
fn Ledger.make(edit self, change: Change) -> Bool {
  match change {
    :add(entry) => {
      if @has(entry.who()) { return false }
      @entries.push(entry)
    }
    :correct(original, entry) => {
      if entry.who() != original.who() and @has(entry.who()) { return false }
      @entries.retain(it => it.who() != original.who())
      @entries.push(entry)
      for edit invited in @entries {
        for edit mention in invited.invited_by {
          if mention.who() == original.who() {
            mention = Mention { person: entry.person, spelling: 0 }
          }
        }
      }
    }
    :delete(deleted) => {
      @entries.retain(it => it.who() != deleted.who())
      for edit invited in @entries { invited.invited_by.retain(it => it.who() != deleted.who()) }
    }
  }

  true
}

fn is_accepted(edit choir: Roster, change: Change) -> Bool {
  match change {
    :add(entry) => choir.add(entry.member()) catch _ { return false }
    :correct(original, entry) => choir.correct(original.spelled(), entry.member()) catch _ {
      return false
    }
    :delete(deleted) => choir.delete(deleted.spelled())
  }

  true
}

test "any run of edits agrees with a plain list, and keeps each inviter once" (
  changes: List<Change>,
) {
  var choir = Roster(""), ledger = Ledger {}
  for change in changes {
    expect is_accepted(edit choir, change) == ledger.make(change)
    expect choir.members.size == ledger.entries.size
    for entry in ledger.entries {
      once_each = Entry { ..entry, invited_by: entry.inviters() }
      expect choir.find(entry.name()) == once_each.member()
    }
  }
}

// Who someone is after a change that was accepted.
fn Change.successor_of(self, who: Size) -> Size? {
  match self {
    :correct(original, entry) if original.who() == who => entry.who()
    :delete(deleted) if deleted.who() == who => none
    else => who
  }
}

test "everyone can be followed through any edit, and back through its undoing" (
  changes: List<Change>,
) {
  var choir = Roster(""), ledger = Ledger {}
  for change in changes {
    (before, entries) = (copy choir, copy ledger.entries)
    if not (is_accepted(edit choir, change) and ledger.make(change)) { continue }
    for entry in entries {
      successor = ledger.entries.first_where(it => it.who() == change.successor_of(entry.who()))
      expect choir.name_now(before, entry.name()) == successor?.name()
      if successor is some(it) { expect before.name_now(choir, it.name()) == entry.name() }
    }
  }
}
