// Moves the picture toward its scene, a frame at a time.
import math { pi, tau }
import ./geometry { Circle, Point, eased, mix }
import ./labels { Label }
import ./places { Place, free_head_radius, places_of }
import ./scene { Scene }
import ./stage { Stage, stride }

const hop_seconds = 0.45
pub const opening_seconds = 1.4
pub const melting_seconds = 1.8

// A person is `away` by 0 at their `seat` in the ball, and by 1 at their `perch` outside it.
pub data Figure {
  seat: Circle = Circle {},
  perch: Point = Point {},
  away: F64 = 0.0,
  lump: Circle = Circle {},
  has_room: Bool = true,
}

// Someone who has no room to stand is only seen as they hop.
pub fn Figure.is_drawn(self) -> Bool { @has_room or @away < 1.0 }

// Someone who is being dragged, and where the pointer has them.
pub data Grip { person: Size, at: Point }

// `names` has those that are on the screen, and `pinned` is one that has to keep its spot.
pub data Motion {
  stage: Stage = Stage { width: 1.0, height: 1.0, reach: 0.0 },
  figures: List<Figure> = [],
  names: List<Label> = [],
  pinned: Label? = none,
  lumpiness: F64 = 0.0,
  grip: Grip? = none,
}

pub fn Motion.advance(edit self, scene: Scene, travel: F64, seconds: F64, spotlit: Size? = none) {
  opened = if scene.mode == :whole { -seconds } else { seconds }
  @stage.opening = (@stage.opening + opened / opening_seconds).clamp(0.0, 1.0)
  @move_ball(scene, travel, share_covered(seconds))

  if @pinned?.person != spotlit { @pinned = none }

  var wanted = places_of(scene, @stage, spotlit)
  if @grip is some(it) and it.person < wanted.size { wanted[it.person] = :held(it.at) }
  if @figures.size != wanted.size { @figures = wanted.map(resting_at) }
  for person, place in wanted { @figures[person].has_room = place is not :crowded_out(_) }

  // Those in the ball keep still until the last drop has fallen.
  @move_outsiders(wanted, seconds)
  is_melting = any person, place in wanted { place is :puddle(_) and @figures[person].away < 1.0 }
  if not is_melting { @move_insiders(scene, wanted, seconds) }
}

// They go at different speeds, so that drops fall one after another.
fn Motion.move_outsiders(edit self, wanted: [Place], seconds: F64) {
  for person, place in wanted {
    pace = 1.0 + 0.12 * F64(person % 5)
    if place is not :seat(_) { @figures[person].approach(place, seconds * pace) }
  }
}

fn Motion.move_insiders(edit self, scene: Scene, wanted: [Place], seconds: F64) {
  for person, place in wanted {
    if place is :seat(_) { @figures[person].approach(place, seconds) }
  }

  // The crust grows ahead of what's in it, and shrinks along with it.
  crust_seconds = if scene.reach() > @stage.reach { seconds } else { seconds / 2.0 }
  @stage.reach = mix(@stage.reach, scene.reach(), share_covered(crust_seconds))
  @shape_lumps(scene, share_covered(seconds / 2.0))
}

// A lump swells out of its owner's head, and shrinks back into it.
fn Motion.shape_lumps(edit self, scene: Scene, share: F64) {
  @lumpiness = mix(@lumpiness, if scene.lumps is none { 0.0 } else { 1.0 }, share)
  for person, edit figure in @figures {
    var wanted = Circle { center: figure.seat.center }
    if scene.lumps is some(it) and it.cells[person].lump.radius > 0.0 {
      wanted = it.cells[person].lump
    }

    figure.lump = figure.lump.toward(wanted, share)
  }
}

// How much of a remaining distance is covered in this time. It suits any frame rate.
fn share_covered(seconds: F64) -> F64 { 1.0 - (-6.0 * seconds).exp() }

fn Motion.move_ball(edit self, scene: Scene, travel: F64, share: F64) {
  rolled = (travel - @stage.travel) * share
  @stage.travel += rolled

  // An open ball turns back by the shorter way, so that it always lies the same way up.
  @stage.turn = if scene.mode == :whole {
    (@stage.turn + rolled * stride / @stage.ball().radius + pi).floor_mod(tau) - pi
  } else {
    mix(@stage.turn, 0.0, share)
  }
}

fn resting_at(place: Place) -> Figure {
  match place {
    :seat(seat) => Figure { seat }
    :standing(perch)
      | :crowded_out(perch)
      | :aloft(perch)
      | :puddle(perch)
      | :held(perch) => Figure { perch, away: 1.0 }
  }
}

fn Figure.approach(edit self, place: Place, seconds: F64) {
  match place {
    :seat(seat) => {
      @seat = if @away == 1.0 { seat } else { @seat.toward(seat, share_covered(seconds / 2.0)) }
      @away = max(@away - seconds / hop_seconds, 0.0)
    }
    :standing(perch) | :crowded_out(perch) => {
      @perch = perch
      @away = min(@away + seconds / hop_seconds, 1.0)
    }
    :held(perch) => (@perch, @away) = (perch, 1.0)
    :aloft(perch) => @drift_to(perch, seconds, hop_seconds * 2.0)
    :puddle(perch) => @drift_to(perch, seconds, melting_seconds)
  }
}

fn Figure.drift_to(edit self, perch: Point, seconds: F64, duration: F64) {
  @perch = if @away == 0.0 { perch } else { @perch.toward(perch, share_covered(seconds)) }
  @away = min(@away + seconds / duration, 1.0)
}

// Where each person's head is on the screen.
pub fn Motion.heads(self) -> List<Circle> {
  @figures.map(figure => {
    seated = Circle {
      center: @stage.place(figure.seat.center),
      radius: figure.seat.radius * @stage.scale(),
    }

    head =
      seated.toward(Circle { center: figure.perch, radius: free_head_radius }, eased(figure.away))
    hop = 24.0 * (pi * figure.away).sin()
    @stage.magnified(Circle { ..head, center: head.center.moved(0.0, -hop) })
  })
}
