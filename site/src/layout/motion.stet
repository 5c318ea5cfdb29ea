// Moves the picture toward its scene, a frame at a time.
import ./geometry { mix }
import ./scene { Scene }
import ./stage { Stage, stride }

pub data Motion { stage: Stage = Stage { width: 1.0, height: 1.0, reach: 0.0 } }

pub fn Motion.advance(edit self, scene: Scene, travel: F64, seconds: F64) {
  // This much of each remaining distance is covered, which is the same at any frame rate.
  share = 1.0 - (-6.0 * seconds).exp()
  rolled = (travel - @stage.travel) * share
  @stage.travel += rolled
  @stage.reach = mix(@stage.reach, scene.reach(), share)
  @stage.turn += rolled * stride / @stage.ball().radius
}
