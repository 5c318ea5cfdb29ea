import ../rules/choirs { Seed, grown_from }
import ../rules/snowball { Snowball }
import ./likeness { broad_gap, difference, parsed, small_gap }

fn can_tell_apart(one: Tint, other: Tint) -> Bool {
  layers_differ = every first in 0..6 {
    every second in 0..6 {
      difference(parsed(one.on_layer(first)), parsed(other.on_layer(second))) >= broad_gap
    }
  }

  layers_differ
    and difference(parsed(one.on_hat()), parsed(other.on_hat())) >= small_gap
    and difference(one.in_list(), other.in_list()) >= small_gap
}

test "each of twelve routes differs from the rest and from a founder, whoever wears it" {
  branch: Size = each(0..12)
  expect can_tell_apart(tint_of(branch), tint_of(none))
  for earlier in 0..branch { expect can_tell_apart(tint_of(branch), tint_of(earlier)) }
}

test "from the thirteenth route on, the colors repeat" (branch: u8) {
  expect tint_of(Size(branch) + 12) == tint_of(Size(branch))
}

test "with up to twelve routes, two people share a tint just when they share a route" (
  seeds: List<Seed>,
  lifted: u8,
) {
  ball = Snowball(grown_from(seeds), [Int(lifted) % 24])
  if ball.heads.size > 12 { return }

  (packed, fork) = (ball.those(:packed, ball.people.size), ball.first_routes.first_fork())
  for one in packed {
    for other in packed {
      expect (tint_of(ball.branch(one)) == tint_of(ball.branch(other)))
        == (ball.routes.head(one, fork) == ball.routes.head(other, fork))
    }
  }
}
