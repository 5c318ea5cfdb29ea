// The choir that the page is showing, which is kept in this browser.
import storage
import extra/undo { History }
import ../rules/network { Network }
import ../rules/roster { Roster }
import ../rules/sample

pub const undo_steps = 100

var history = History<Roster>.new(max_steps: undo_steps)

// Once another tab has changed the record, an undo here would erase its work.
live saved = storage.slot("choir", sample.choir(), on.outside_change: @history.clear())

pub live choir = @saved.value
pub live network = Network(@choir)
pub live has_leaving_dates = @choir.members.any((_, it) => it.left is not none)
pub live is_sample = @choir == sample.choir()
pub live is_unreadable = @saved.is_unreadable
pub live can_undo = @history.can_undo()
pub live can_redo = @history.can_redo()

pub fn change<E>(make_change: fn(edit Roster) fails E) fails E {
  var next = newest()
  @history.change(edit next, make_change)
  @saved.set(next)
}

pub fn step_back() {
  var next = newest()
  if @history.undo(edit next) { @saved.set(next) }
}

pub fn step_forward() {
  var next = newest()
  if @history.redo(edit next) { @saved.set(next) }
}

fn newest() -> Roster {
  @saved.read_again()
  @saved.value
}
