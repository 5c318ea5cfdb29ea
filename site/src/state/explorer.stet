// What the visitor is doing with the ball. None of it changes the record.
import ../layout/layers { layers_of }
import ../layout/lumps { lumps_of }
import ../layout/scene { Mode, Scene }
import ../layout/threads { threads_of }
import ../rules/snowball { Snowball, everyone }
import ./record
import ./timeline

pub var mode = Mode.whole

pub live ball = Snowball(record.invitations.people, [])
pub live branches = everyone(@ball.people.size).map(it => @ball.branch(it))
pub live packed = @ball.those(:packed, timeline.joined)

live layers = layers_of(@ball)
live all_threads = threads_of(@ball, @layers)

pub live scene = Scene {
  mode: @mode,
  ball: @ball,
  branches: @branches,
  layers: @layers,
  threads: @all_threads.filter(it => max(it.inviter, it.invited) < timeline.joined),
  lumps: if @mode == :lumpy { lumps_of(@ball, timeline.joined) } else { none },
  stops: timeline.stops,
  joined: timeline.joined,
}

// Someone who opens a rolling ball wants to see all of it, but a date that they picked is kept.
pub fn show(wanted: Mode) {
  if timeline.is_rolling and @mode == :whole and wanted != :whole { timeline.go_to_end() }
  @mode = wanted
}
