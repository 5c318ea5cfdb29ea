// Paints one frame, from the back to the front.
import browser
import ../layout/geometry { Circle }
import ../layout/motion { Motion }
import ../layout/scene { Scene }
import ./backdrop
import ./ball
import ./colors { tint_of }
import ./hill
import ./names
import ./singers
import ./strokes { Pen, faded }

pub fn paint(pen: Pen, scene: Scene, motion: Motion, seconds: F64) {
  stage = motion.stage
  pen.text_align = :center
  pen.text_baseline = :middle
  pen.line_cap = :round
  pen.line_join = :round

  backdrop.paint(pen, stage)
  backdrop.paint_snowfall(pen, stage, seconds)
  hill.paint(pen, stage)
  if scene.joined == 0 { return }

  hill.paint_dates(pen, stage, scene.stops)
  ball.paint_shadow(pen, stage)
  ball.paint_crust(pen, stage)
  ball.paint_layers(pen, scene, motion)
  ball.paint_frost(pen, stage)

  heads = motion.heads()
  for person, head in heads {
    if stage.shows(head) { paint_person(pen, scene, motion, person, head) }
  }

  names.paint(pen, scene, motion, heads)
}

fn paint_person(pen: Pen, scene: Scene, motion: Motion, person: Size, head: Circle) {
  tint = tint_of(scene.branches[person])
  faded(
    pen,
    motion.figures[person].away * 3.0 - 2.0,
    () => singers.paint_coat(pen, head.center, tint),
  )
  singers.paint_head(pen, head, tint, scene.ball.people[person].is_founder)
}
