// The record as its keeper writes it: who joined and left when, and everyone who had invited them.
import json { Json }
import time { Date }
import unicode { name_key }

// Commas and semicolons separate the names in a list of inviters, so a name can't have them.
pub type Name = Text where is_name(it), "must not be blank, or have a comma or a semicolon"

fn is_name(text: Str) -> Bool {
  not text.is_blank() and not text.has(',') and not text.has(';')
}

pub fn read_name(typed: Str) -> Name? { Name.of(unicode.words(typed).join(" ")) }

// Reads a list such as "Ann; Bo, Cy".
pub fn read_names(typed: Str) -> List<Name> {
  typed.replace(",", ";").split(';').list().filter_map(read_name)
}

// Two names are one person's if they have the same key. Keyboards differ in their apostrophes.
pub fn member_key(name: Str) -> Text {
  name_key(name).replace("’", "'").replace("‘", "'").replace("ʼ", "'")
}

pub fn is_same_name(one: Str, other: Str) -> Bool { member_key(one) == member_key(other) }

// Nobody leaves before they've joined, but they may on the same day.
pub fn are_in_order(joined: Date, left: Date?) -> Bool {
  claim result == not (left is some(day) and day < joined)

  joined <= (left else joined)
}

pub data Member {
  name: Name,
  joined: Date,
  invited_by: List<Name> = [],
  is_founder: Bool = false,
  left: Date? = none,
} where are_in_order(joined, left)

pub Member is Json

pub data NameTaken { name: Text }

// The entry has been changed or deleted since it was read.
pub data Outdated { name: Text }

pub type Roster { pub title: Text, pub readonly members: Map<Text, Member> }
  // Each member is filed under their own name, so nobody can be listed twice.
  claim every filed_as, member in @members { filed_as == member_key(member.name) }

pub Roster is Json {
  is_saved = true
  version = 2
  fn upgrade(take old: RosterV1) -> Roster { refiled(old) }
}

// A record that was saved while each kind of apostrophe made a different name.
data RosterV1 { title: Text, members: Map<Text, Member> }
pub RosterV1 is Json

// Whether someone of this name is listed, no later, with any crown and every inviter that this has.
spec fn holds(members: Map<Text, Member>, entry: Member) -> Bool {
  opaque

  kept = members.get(member_key(entry.name)) else return false
  kept.joined <= entry.joined
    and (kept.is_founder or not entry.is_founder)
    and every name in entry.invited_by { has_name(kept.invited_by, name) }
}

spec fn has_name(names: [Name], wanted: Str) -> Bool {
  any name in names { member_key(name) == member_key(wanted) }
}

fn refiled(saved: RosterV1) -> Roster {
  claim never panics
  claim every _, entry in saved.members { holds(result.members, entry) }

  var choir = Roster(saved.title)
  for _, member in saved.members { choir.merge(member) }

  choir
}

pub fn Roster.new(title: Str) -> Roster { Roster { title, members: Map() } }

pub fn Roster.find(self, name: Str) -> read Member? { @members.get(member_key(name)) }

// An inviter's name is shown as it was typed, unless that gave a member the wrong apostrophe.
pub fn Roster.as_shown(self, typed: Str) -> Text {
  member = @find(typed) else return typed
  if name_key(typed) == name_key(member.name) { typed } else { member.name }
}

pub fn Roster.add(edit self, member: Member) {
  claim fails == (old @members).has(member_key(member.name))
  claim if fails { identical(self, old self) } else { @members.size == (old @members).size + 1 }

  if @find(member.name) is some(other) { fail NameTaken { name: other.name } }
  @put(member)
}

// Adds a member, or replaces the one who has their name.
pub fn Roster.put(edit self, member: Member) {
  @members[member_key(member.name)] = Member { ..member, invited_by: distinct(member.invited_by) }
}

// Adds a member, or makes one of them and the member who has their name. That one has the earlier
// entry's date and spelling, the inviters of both, and the crown or leaving date if either had it.
pub fn Roster.merge(edit self, member: Member) {
  claim holds(@members, member)
  claim every entry: Member {
    if holds(old @members, entry) { holds(@members, entry) }
  }

  // A blank gives way to a leaving date.
  spec had_left = (old self).find(member.name)?.left
  claim if had_left is none { @find(member.name)?.left == member.left }
  claim if member.left is none or member.left == had_left { @find(member.name)?.left == had_left }

  known: Member = @find(member.name) else return @put(member)
  (earlier, later) = if member.joined < known.joined { (member, known) } else { (known, member) }
  @put(Member {
    ..earlier,
    invited_by: earlier.invited_by + later.invited_by,
    is_founder: earlier.is_founder or later.is_founder,
    left: if earlier.left is none { later.left } else { earlier.left },
  })

  // What the old entry held is held by the new one.
  prove holds(@members, (old @members)[member_key(member.name)])
}

// Corrects the entry for `name`. The invitations that they sent follow a change of name.
fn Roster.correct(edit self, name: Str, member: Member) {
  if not is_same_name(name, member.name) and @find(member.name) is some(other) {
    fail NameTaken { name: other.name }
  }

  _ = @members.swap_remove(member_key(name))
  @add(member)
  @replace_inviter(name, member.name)
}

// Corrects `original`, or adds a new member if there's none.
pub fn Roster.save(edit self, original: Member?, member: Member) {
  // A correction only ever replaces the entry that its writer saw, and adds nobody.
  claim if succeeds and original is some(seen) {
    (old self).find(seen.name) == seen and @members.size == (old @members).size
  }

  claim if fails { identical(self, old self) }

  // Nothing else is refused, but for a name that's someone else's.
  claim succeeds
    == if original is some(seen) {
      (old self).find(seen.name) == seen
        and (is_same_name(seen.name, member.name) or (old self).find(member.name) is none)
    } else {
      (old self).find(member.name) is none
    }

  entry = original else return @add(member)
  if @find(entry.name) != entry { fail Outdated { name: entry.name } }
  @correct(entry.name, member)
}

// Deletes a member, along with the invitations that they sent.
pub fn Roster.delete(edit self, name: Str) {
  _ = @members.swap_remove(member_key(name))
  @replace_inviter(name, none)
}

fn Roster.replace_inviter(edit self, name: Str, replacement: Name?) {
  for _, edit member in @members {
    member.invited_by = distinct(member.invited_by.filter_map(inviter => {
      if is_same_name(inviter, name) { replacement } else { some(inviter) }
    }))
  }
}

// What someone who was in the record one change ago is called now, unless they've been deleted.
// A correction is the only edit by which one name goes and another comes.
pub fn Roster.name_now(self, before: Roster, name: Str) -> Text? {
  if @find(name) is some(member) { return member.name }
  [gone] = before.names_missing_from(self) else return none
  [arrived] = @names_missing_from(before) else return none
  if is_same_name(gone, name) { arrived } else { none }
}

fn Roster.names_missing_from(self, other: Roster) -> List<Text> {
  @members.values().filter(it => other.find(it.name) is none).map(it => it.name)
}

// On one day, founders come first, and the rest go by name.
pub fn Roster.in_order_of_joining(self) -> List<Member> {
  claim is_permutation(result, @members.values())
  claim every later in 0..result.size {
    every earlier in 0..later { result[earlier].joined <= result[later].joined }
  }

  claim every later in 0..result.size {
    every earlier in 0..later {
      member_key(result[earlier].name) != member_key(result[later].name)
    }
  }

  @members.values().sorted_by(it => (it.joined, not it.is_founder, it.name[..]))
}

fn distinct(names: [Name]) -> List<Name> {
  claim every name in names { has_name(result, name) }

  var seen = Map<Text, Name>()
  for done, name in names {
    invariant every filed_as, kept in seen { filed_as == member_key(kept) }
    invariant every earlier in names[..done] { seen.has(member_key(earlier)) }

    _ = seen.get_or_insert(member_key(name), name)
  }

  seen.values()
}
