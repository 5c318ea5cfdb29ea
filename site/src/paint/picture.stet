// Paints one frame, from the back to the front.
import browser
import ../layout/geometry { Circle }
import ../layout/motion { Motion }
import ../layout/scene { Scene }
import ./backdrop
import ./ball
import ./colors { tint_of }
import ./hill
import ./invitations
import ./names
import ./singers
import ./strokes { Pen, faded }

pub fn paint(pen: Pen, scene: Scene, motion: Motion, seconds: F64) {
  stage = motion.stage
  pen.text_align = :center
  pen.text_baseline = :middle
  pen.line_cap = :round
  pen.line_join = :round

  backdrop.paint(pen, stage)
  backdrop.paint_snowfall(pen, stage, seconds)
  hill.paint(pen, stage)
  if scene.joined == 0 { return }

  faded(pen, 1.0 - stage.rest(), () => hill.paint_dates(pen, stage, scene.stops))
  if scene.ball.fates[..scene.joined].has(:loose) {
    faded(pen, stage.cut(), () => hill.paint_loose_sign(pen, stage))
  }

  ball.paint_shadow(pen, stage)
  faded(pen, stage.rest(), () => paint_meltwater(pen, scene, motion))
  ball.paint_crust(pen, stage)
  faded(pen, 1.0 - motion.lumpiness * 3.0, () => ball.paint_layers(pen, scene, motion))
  faded(pen, motion.lumpiness * 2.0, () => ball.paint_lumps(pen, scene, motion))

  heads = motion.heads()
  faded(
    pen,
    min(stage.cut() * 2.0, 1.0 - motion.lumpiness * 2.0),
    () => invitations.paint(pen, scene, heads),
  )
  for person, head in heads {
    opacity = if person < scene.joined { 1.0 } else { 1.0 - stage.rest() }
    if stage.shows(head) {
      faded(
        pen,
        opacity,
        () => paint_person(pen, scene, motion.figures[person].away, person, head, seconds),
      )
    }
  }

  ball.paint_shell(pen, stage)
  names.paint(pen, scene, motion, heads)
}

fn paint_meltwater(pen: Pen, scene: Scene, motion: Motion) {
  melted = scene.ball.those(:melted, scene.joined)
  if melted.is_empty() { return }
  fallen = melted.sum(it => motion.figures[it].away) / F64(melted.size)
  hill.paint_puddle(pen, motion.stage, melted.size, fallen)
}

fn paint_person(pen: Pen, scene: Scene, away: F64, person: Size, head: Circle, seconds: F64) {
  tint = tint_of(scene.branches[person])
  fate = scene.fate(person)
  wetness = if fate == :melted { away * 5.0 } else { 0.0 }

  if fate == :lifted {
    sway = (seconds * 1.3 + F64(person)).sin()
    faded(pen, away * 4.0, () => singers.paint_balloon(pen, head.center, tint, sway))
  }

  faded(pen, away * 3.0 - 2.0 - wetness, () => singers.paint_coat(pen, head.center, tint))
  faded(
    pen,
    1.0 - wetness,
    () => singers.paint_head(pen, head, tint, scene.ball.people[person].is_founder),
  )
  faded(pen, wetness, () => singers.paint_drop(pen, head))
}
