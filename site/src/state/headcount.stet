// Who has joined by the date shown, and which of them count. The picture and the panels all go by
// this one census.
import ../rules/census { Census, Counting }
import ./record
import ./timeline

pub var counting = Counting.still_singing

pub live census = Census(record.network.people, timeline.date, @counting)

// With no leaving dates there's no choice, and the page has no need to speak of one.
pub live omits_leavers = record.has_leaving_dates and @counting == :still_singing

pub fn count(wanted: Counting) {
  claim never uses Storage.set

  @counting = wanted
}
