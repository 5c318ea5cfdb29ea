// Whom the visitor is looking at.
import ../rules/roster { Roster }
import ./headcount
import ./listings
import ./record
import ./timeline

var chosen_name: Text? = none
var hovered_name: Text? = none

pub live chosen = present(@chosen_name)
pub live hovered = present(@hovered_name)
pub live spotlit = if @chosen is none { @hovered } else { @chosen }

// Where this person is in the list, if they're still in the record and have joined by now.
fn present(name: Text?) -> Size? {
  person = try record.network.find(try name)
  if headcount.census.has_joined(person) { person } else { none }
}

pub fn hover(person: Size?) {
  @hovered_name = person.map(it => record.network.people[it].name)
}

pub fn choose(person: Size?) {
  if person is some(it) and not headcount.census.has_joined(it) { timeline.go_to_end() }
  if person != @chosen { listings.close([:inviters, :invited, :at_stake]) }
  @chosen_name = person.map(it => record.network.people[it].name)
}

// Someone who's been deleted is kept in mind, so that Undo brings their profile back.
pub fn follow_name(before: Roster) {
  name = @chosen_name else return
  @chosen_name = record.choir.name_now(before, name) else name
}

pub fn clear() { (@chosen_name, @hovered_name) = (none, none) }
