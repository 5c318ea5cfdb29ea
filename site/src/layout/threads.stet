// The invitations that show when the ball is sliced open.
import ../rules/network { late_inviters }
import ../rules/snowball { Snowball }
import ./geometry { Point }
import ./layers { Layer, head_radius }

// A `route` is the invitation that colors a member, and a `spare` is any other that isn't late.
pub type Kind = route | spare | late

// The ways that a thread may bow to one side, as shares of its length, from best to worst.
const bows = [0.12, -0.2, 0.3, -0.36]

pub data Thread { inviter: Size, invited: Size, kind: Kind, bow: F64 = bows[0] }

pub fn threads_of(ball: Snowball, layers: [Layer]) -> List<Thread> {
  var threads = List<Thread>()
  for invited in 0..ball.people.size {
    for inviter in ball.inviters_of(invited) {
      kind: Kind = if ball.routes.sponsors[invited] == inviter { :route } else { :spare }
      threads.push(Thread { inviter, invited, kind })
    }

    for inviter in late_inviters(ball.people, invited) {
      threads.push(Thread { inviter, invited, kind: :late })
    }
  }

  threads.retain(it => [it.inviter, it.invited].all(end => ball.fates[end] is :packed | :loose))
  threads.map(
    it => bows.map(bow => Thread { ..it, bow }).first_where(bowed => bowed.is_clear(layers)) else it
  )
}

// A thread that passed behind someone else's head would seem to be theirs.
fn Thread.is_clear(self, layers: [Layer]) -> Bool {
  room = head_radius(layers.size) * 1.5
  for step in 1..20 {
    point = @point_along(layers[@inviter].middle, layers[@invited].middle, F64(step) / 20.0)
    for person, layer in layers {
      is_bystander = person != @inviter and person != @invited and not layer.edge.is_empty()
      if is_bystander and layer.middle.distance(point) < room { return false }
    }
  }

  true
}

// The control point of the thread's curve.
pub fn Thread.bend(self, from: Point, to: Point) -> Point {
  from.toward(to, 0.5).moved((to.y - from.y) * @bow, (from.x - to.x) * @bow)
}

pub fn Thread.point_along(self, from: Point, to: Point, share: F64) -> Point {
  control = @bend(from, to)
  from.toward(control, share).toward(control.toward(to, share), share)
}
