import ../rules/choirs { founder, singer }
import ../rules/snowball { Snowball, stops_of }
import ./layers { layers_of }
import ./scene { Mode }

fn scene_of(mode: Mode, lifted: [Size], joined: Size) -> Scene {
  ball = Snowball([founder(1), singer(2, [0]), singer(3, [1]), singer(4, [0])], lifted)
  Scene {
    mode,
    branches: [],
    layers: layers_of(ball),
    threads: [],
    lumps: none,
    stops: stops_of(ball.people),
    joined,
    ball,
  }
}

fn play(edit moving: Motion, shown: Scene, tenths: Int) {
  for _ in 0..tenths { moving.advance(shown, F64(shown.joined - 1), 0.1) }
}

test "a lift in the middle of the roll gathers everyone before anyone melts" {
  var moving = Motion { stage: Stage { width: 900.0, height: 600.0 } }
  play(edit moving, scene_of(:whole, [], 2), 1)
  expect moving.figures.map(it => it.away) == [0.0, 0.0, 1.0, 1.0]
  play(edit moving, scene_of(:sliced, [1], 4), 12)
  expect moving.figures.map(it => it.away) == [0.0, 1.0, 0.0, 0.0]
  play(edit moving, scene_of(:sliced, [1], 4), 22)
  expect moving.figures.map(it => it.away) == [0.0, 1.0, 1.0, 0.0]
}
