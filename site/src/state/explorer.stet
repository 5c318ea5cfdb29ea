// What the visitor is doing with the ball.
import ../layout/layers { layers_of }
import ../layout/lumps { lumps_of }
import ../layout/motion { melting_seconds, opening_seconds }
import ../layout/scene { Mode, Scene }
import ../layout/threads { threads_of }
import ../rules/roster { Roster }
import ../rules/snowball { Snowball, everyone }
import ./headcount
import ./listings
import ./record
import ./selection
import ./timeline

pub var mode = Mode.whole

// People are remembered by name, since their positions change when the record does.
var lifted_names = List<Text>()

// The record in which those names, and the selection's, were last looked up.
var followed = record.choir

// A name can be changed by a form, by Undo or Redo, or by another tab.
task follow_names {
  restart on record.choir

  @lifted_names = @lifted_names.filter_map(it => record.choir.name_now(@followed, it))
  selection.follow_name(@followed)
  @followed = record.choir
}

live lifted = @lifted_names.filter_map(it => record.network.find(it))

pub live ball = Snowball(record.network.people, @lifted)
pub live branches = everyone(@ball.people.size).map(it => @ball.branch(it))
pub live packed = @ball.those(:packed, headcount.census.joined)
pub live melted = @ball.those(:melted, headcount.census.joined)

pub live ranking = @ball.dependence.ranking(headcount.census)
pub live contenders = @ball.contenders(headcount.census)
pub live most_missed = @ball.most_missed(headcount.census)

live layers = layers_of(@ball)
live all_threads = threads_of(@ball, @layers)

pub live scene = Scene {
  mode: @mode,
  ball: @ball,
  branches: @branches,
  layers: @layers,
  threads: @all_threads.filter(it => headcount.census.has_joined(max(it.inviter, it.invited))),
  lumps: if @mode == :lumpy { lumps_of(@ball, headcount.census.joined) } else { none },
  stops: timeline.stops,
  date: timeline.date,
  census: headcount.census,
}

// Someone who opens a rolling ball wants to see all of it, but a date that they picked is kept.
pub fn show(wanted: Mode) {
  rearrange_after.stop()
  if timeline.is_rolling and @mode == :whole and wanted != :whole { timeline.go_to_end() }
  @mode = wanted
}

// Lifts someone out, lets the melting be seen, and then rearranges what's left into lumps.
pub fn lift(person: Size) {
  claim never uses Storage.set

  if @ball.fates.get(person) != :packed { return }

  selection.clear()
  if @lifted.is_empty() { listings.close([:melted, :saved]) }
  @lifted_names.push(@ball.people[person].name)
  Window.scroll_into_view("picture")

  var seconds = melting_seconds + 0.4
  if @mode == :whole {
    show(:sliced)
    seconds += opening_seconds
  }

  rearrange_after(Duration.from_ms((seconds * 1000.0).to_int_clamped()))
}

action rearrange_after(delay: Duration) {
  restart if running

  await sleep(delay)
  @mode = :lumpy
}

pub fn put_back(person: Size) {
  claim never uses Storage.set

  @lifted_names = @lifted.filter(it => it != person).map(it => @ball.people[it].name)
  if @lifted_names.is_empty() { rearrange_after.stop() }
}

pub fn put_everyone_back() {
  claim never uses Storage.set

  @lifted_names.clear()
  rearrange_after.stop()
}

// Replaces the record, and rolls the new one from the top of the hill.
pub fn start_over(choir: Roster) {
  record.change((edit it) => it = choir)
  put_everyone_back()
  selection.clear()
  @mode = :whole
  headcount.count(:still_singing)
  timeline.restart()
}
