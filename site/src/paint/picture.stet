// Paints one frame, from the back to the front.
import browser
import ../layout/motion { Motion }
import ../layout/scene { Scene }
import ../layout/stage { Stage }
import ./backdrop
import ./ball
import ./crowd
import ./hill
import ./invitations
import ./names
import ./strokes { Pen, faded }

// `seconds` is the time by which the snow falls and the balloons sway.
pub fn paint(pen: Pen, scene: Scene, motion: Motion, spotlit: Size?, seconds: F64) {
  stage = motion.stage
  pen.text_align = :center
  pen.text_baseline = :middle
  pen.line_cap = :round
  pen.line_join = :round

  magnified(pen, stage, () => paint_setting(pen, scene, motion, seconds))
  if scene.census.joined == 0 { return }

  heads = motion.heads()
  threads_opacity = min(stage.cut() * 2.0, 1.0 - motion.lumpiness * 2.0)
  magnified(pen, stage, () => paint_cut_face(pen, scene, motion))
  faded(pen, threads_opacity, () => invitations.paint(pen, scene, motion, heads, spotlit))
  crowd.paint(pen, scene, motion, spotlit, seconds)
  magnified(pen, stage, () => ball.paint_shell(pen, stage))
  if scene.loose_caption() is some(caption) {
    magnified(pen, stage, () => hill.paint_loose_sign(pen, stage, caption))
  }

  names.paint(pen, scene, motion)
}

// People, threads and names are placed by their heads instead, so that the names keep their size.
fn magnified(pen: Pen, stage: Stage, paint_part: fn()) {
  pen.save()
  pen.translate(stage.corner().x, stage.corner().y)
  pen.scale(stage.zoom.scale, stage.zoom.scale)
  paint_part()
  pen.restore()
}

fn paint_setting(pen: Pen, scene: Scene, motion: Motion, seconds: F64) {
  stage = motion.stage
  backdrop.paint(pen, stage)
  backdrop.paint_snowfall(pen, stage, seconds)
  hill.paint(pen, stage)
  faded(pen, 1.0 - stage.rest(), () => hill.paint_dates(pen, stage, scene.stops))

  melted = scene.those(:melted)
  if melted.is_empty() { return }
  fallen = melted.sum(it => motion.figures[it].away) / F64(melted.size)
  faded(pen, stage.rest(), () => hill.paint_puddle(pen, stage, melted.size, fallen))
}

fn paint_cut_face(pen: Pen, scene: Scene, motion: Motion) {
  ball.paint_shadow(pen, motion.stage)
  ball.paint_crust(pen, motion.stage)
  faded(pen, 1.0 - motion.lumpiness * 3.0, () => ball.paint_layers(pen, scene, motion))
  faded(pen, motion.lumpiness * 2.0, () => ball.paint_lumps(pen, scene, motion))
}
