// Scenes for the other tests to use.
import ../rules/calendar { stops_of }
import ../rules/census { Census, Counting }
import ../rules/routes { Person }
import ../rules/snowball { Snowball }
import ./layers { layers_of }
import ./lumps { lumps_of }
import ./scene { Mode, Scene }

// A scene with no colors or threads. It's `stops_left` before the last date, and goes round to that
// again after the first.
pub fn scene_of(
  people: [Person],
  mode: Mode,
  lifted: List<Size> = [],
  stops_left: Size = 0,
  counting: Counting = :everyone,
) -> Scene {
  ball = Snowball(people, lifted)
  stops = stops_of(people)
  stop = stops.reversed()[stops_left % stops.size]
  Scene {
    mode,
    branches: [],
    layers: layers_of(ball),
    threads: [],
    lumps: if mode == :lumpy { lumps_of(ball, stop.joined) } else { none },
    date: stop.date,
    census: Census(people, stop.date, counting),
    stops,
    ball,
  }
}
