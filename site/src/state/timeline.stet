// How far through the dates the ball has rolled.
import time { Date }
import ../rules/calendar { stops_of }
import ./record

const slowest_stops_a_second = 2.2
const longest_roll_seconds = 24.0

pub fn prefers_stillness() -> Bool { Window.matches_media("(prefers-reduced-motion: reduce)") }

pub var is_rolling = not prefers_stillness()

// The ball is `past` a date by a share of the way to the next. It goes by the date, since an edit
// can renumber the stops. At the `foot` of the hill, it stays there as the choir grows.
type Progress = top | past(date: Date, share: F64) | foot

var progress = if prefers_stillness() { Progress.foot } else { Progress.top }

pub live stops = stops_of(record.network.people)
pub live last_stop = max(@stops.size - 1, 0)

// This counts stops.
pub live travel = match @progress {
  :top => 0.0
  :past(day, share) => {
    passed = @stops.count(it => it.date <= day)
    min(F64(max(passed - 1, 0)) + share, F64(@last_stop))
  }
  :foot => F64(@last_stop)
}

pub live stop = @travel.floor().to_int_clamped(0, @last_stop)
pub live is_at_end = @stop == @last_stop
pub live shown = @stops.get(@stop)
pub live date = @shown?.date

task roll {
  run while @is_rolling

  var last_frame = await Window.next_frame()
  while not @is_at_end {
    now = await Window.next_frame()
    speed = max(slowest_stops_a_second, F64(@last_stop) / longest_roll_seconds)

    // A hidden tab gets no frames, and the ball shouldn't leap when it's shown again.
    move_to(@travel + speed * min(now - last_frame, 250.0) / 1000.0)
    last_frame = now
  }

  go_to_end()
}

pub fn roll_or_pause() {
  if @is_at_end { @progress = :top }
  @is_rolling = not @is_rolling
}

pub fn go_to(wanted: Int) {
  @is_rolling = false
  move_to(F64(wanted))
}

fn move_to(wanted: F64) {
  passed = wanted.floor().to_int_clamped(0, @last_stop)
  @progress = if passed == @last_stop {
    :foot
  } else {
    :past(@stops[passed].date, wanted - wanted.floor())
  }
}

pub fn go_to_end() { go_to(@last_stop) }

pub fn restart() {
  if prefers_stillness() { return go_to_end() }
  (@progress, @is_rolling) = (:top, true)
}
