// Paints one frame, from the back to the front.
import browser
import ../layout/motion { Motion }
import ../layout/scene { Scene }
import ./backdrop
import ./ball
import ./hill
import ./strokes { Pen }

pub fn paint(pen: Pen, scene: Scene, motion: Motion, seconds: F64) {
  stage = motion.stage
  pen.text_align = :center
  pen.text_baseline = :middle
  pen.line_cap = :round
  pen.line_join = :round

  backdrop.paint(pen, stage)
  backdrop.paint_snowfall(pen, stage, seconds)
  hill.paint(pen, stage)
  if scene.joined == 0 { return }

  hill.paint_dates(pen, stage, scene.stops)
  ball.paint_shadow(pen, stage)
  ball.paint_crust(pen, stage)
  ball.paint_layers(pen, scene, motion)
  ball.paint_frost(pen, stage)
}
