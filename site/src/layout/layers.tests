import ../rules/choirs { Seed, grown_from }

fn area(edge: [Point]) -> F64 {
  var twice = 0.0
  for at, point in edge {
    next = edge[(at + 1) % edge.size]
    twice += point.x * next.y - next.x * point.y
  }

  twice.abs() / 2.0
}

test "each member adds as much snow as any other, however many invited them" (seeds: List<Seed>) {
  ball = Snowball(grown_from(seeds), [])
  layers = layers_of(ball)
  for person in 1..layers.size {
    share = area(layers[person].edge) / (area(layers[0].edge) / core_area)
    expect share.is_near(if ball.fates[person] == :loose { 0.0 } else { 1.0 }, 0.01)
  }
}

test "the ball holds each layer, and never shrinks as it rolls" (seeds: List<Seed>) {
  var reach = 0.0
  for layer in layers_of(Snowball(grown_from(seeds), [])) {
    expect reach <= layer.reach <= 1.000001
    reach = layer.reach
    expect layer.edge.all(it => it.length() <= reach + 0.000001)
  }
}
