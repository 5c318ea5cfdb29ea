// How far through the dates the ball has rolled.
import ../rules/snowball { stops_of }
import ./record

const slowest_stops_a_second = 2.2
const longest_roll_seconds = 24.0

pub fn prefers_stillness() -> Bool { Window.matches_media("(prefers-reduced-motion: reduce)") }

pub var is_rolling = not prefers_stillness()

// This counts stops. It's infinite at the foot of the hill, so the ball stays there as it grows.
var progress = if prefers_stillness() { F64.infinity() } else { 0.0 }

pub live stops = stops_of(record.invitations.people)
pub live last_stop = max(@stops.size - 1, 0)
pub live travel = min(@progress, F64(@last_stop))
pub live stop = @travel.floor().to_int_clamped(0, @last_stop)
pub live is_at_end = @stop == @last_stop
pub live date = @stops.get(@stop)?.date
pub live joined: Size = @stops.get(@stop)?.joined else 0

task roll {
  run while @is_rolling

  var last_frame = await Window.next_frame()
  while not @is_at_end {
    now = await Window.next_frame()
    speed = max(slowest_stops_a_second, F64(@last_stop) / longest_roll_seconds)

    // A hidden tab gets no frames, and the ball shouldn't leap when it's shown again.
    @progress += speed * min(now - last_frame, 250.0) / 1000.0
    last_frame = now
  }

  go_to_end()
}

pub fn roll_or_pause() {
  if @is_at_end { @progress = 0.0 }
  @is_rolling = not @is_rolling
}

pub fn go_to(wanted: Int) {
  @is_rolling = false
  @progress = if wanted >= @last_stop { F64.infinity() } else { F64(wanted) }
}

pub fn go_to_end() { go_to(@last_stop) }

pub fn restart() {
  if prefers_stillness() { return go_to_end() }
  (@progress, @is_rolling) = (0.0, true)
}
