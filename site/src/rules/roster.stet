// The record as its keeper writes it: who joined when, and everyone who had invited them.
import json { Json }
import time { Date }
import unicode { name_key }

// Commas and semicolons separate the names in a list of inviters, so a name can't have them.
pub type Name = Text where is_name(it), "must not be blank, or have a comma or a semicolon"

fn is_name(text: Str) -> Bool {
  not text.is_blank() and not text.has(',') and not text.has(';')
}

pub fn read_name(typed: Str) -> Name? { Name.of(unicode.words(typed).join(" ")) }

// Reads a list such as "Ann; Bo, Cy".
pub fn read_names(typed: Str) -> List<Name> {
  typed.replace(",", ";").split(';').list().filter_map(read_name)
}

pub fn is_same_name(one: Str, other: Str) -> Bool { name_key(one) == name_key(other) }

pub data Member { name: Name, joined: Date, invited_by: List<Name> = [], is_founder: Bool = false }
pub Member is Json

pub data NameTaken { name: Text }

// The entry has been changed or deleted since it was read.
pub data Outdated { name: Text }

pub type Roster { pub title: Text, pub readonly members: Map<Text, Member> }
  // Each member is filed under their own name, so nobody can be listed twice.
  claim every filed_as, member in @members { filed_as == name_key(member.name) }

pub Roster is Json

pub fn Roster.new(title: Str) -> Roster { Roster { title, members: Map() } }

pub fn Roster.find(self, name: Str) -> read Member? { @members.get(name_key(name)) }

pub fn Roster.add(edit self, member: Member) {
  claim fails == (old @members).has(name_key(member.name))
  claim if fails { identical(self, old self) } else { @members.size == (old @members).size + 1 }

  if @find(member.name) is some(other) { fail NameTaken { name: other.name } }
  @put(member)
}

// Adds a member, or replaces the one who has their name.
pub fn Roster.put(edit self, member: Member) {
  @members[name_key(member.name)] = Member { ..member, invited_by: distinct(member.invited_by) }
}

// Corrects the entry for `name`. The invitations that they sent follow a change of name.
fn Roster.correct(edit self, name: Str, member: Member) {
  if not is_same_name(name, member.name) and @find(member.name) is some(other) {
    fail NameTaken { name: other.name }
  }

  _ = @members.swap_remove(name_key(name))
  @add(member)
  @replace_inviter(name, member.name)
}

// Corrects `original`, or adds a new member if there's none.
pub fn Roster.save(edit self, original: Member?, member: Member) {
  // A correction only ever replaces the entry that its writer saw, and adds nobody.
  claim if succeeds and original is some(seen) {
    (old self).find(seen.name) == seen and @members.size == (old @members).size
  }

  claim if fails { identical(self, old self) }

  // Nothing else is refused, but for a name that's someone else's.
  claim succeeds
    == if original is some(seen) {
      (old self).find(seen.name) == seen
        and (is_same_name(seen.name, member.name) or (old self).find(member.name) is none)
    } else {
      (old self).find(member.name) is none
    }

  entry = original else return @add(member)
  if @find(entry.name) != entry { fail Outdated { name: entry.name } }
  @correct(entry.name, member)
}

// Deletes a member, along with the invitations that they sent.
pub fn Roster.delete(edit self, name: Str) {
  _ = @members.swap_remove(name_key(name))
  @replace_inviter(name, none)
}

fn Roster.replace_inviter(edit self, name: Str, replacement: Name?) {
  for _, edit member in @members {
    member.invited_by = distinct(member.invited_by.filter_map(inviter => {
      if is_same_name(inviter, name) { replacement } else { some(inviter) }
    }))
  }
}

// What someone who was in the record one change ago is called now, unless they've been deleted.
// A correction is the only edit by which one name goes and another comes.
pub fn Roster.name_now(self, before: Roster, name: Str) -> Text? {
  if @find(name) is some(member) { return member.name }
  [gone] = before.names_missing_from(self) else return none
  [arrived] = @names_missing_from(before) else return none
  if is_same_name(gone, name) { arrived } else { none }
}

fn Roster.names_missing_from(self, other: Roster) -> List<Text> {
  @members.values().filter(it => other.find(it.name) is none).map(it => it.name)
}

// On one day, founders come first, and the rest go by name.
pub fn Roster.in_order_of_joining(self) -> List<Member> {
  claim is_permutation(result, @members.values())
  claim every later in 0..result.size {
    every earlier in 0..later { result[earlier].joined <= result[later].joined }
  }

  claim every later in 0..result.size {
    every earlier in 0..later {
      name_key(result[earlier].name) != name_key(result[later].name)
    }
  }

  @members.values().sorted_by(it => (it.joined, not it.is_founder, it.name[..]))
}

fn distinct(names: [Name]) -> List<Name> {
  var seen = Map<Text, Name>()
  for name in names { _ = seen.get_or_insert(name_key(name), name) }
  seen.values()
}
