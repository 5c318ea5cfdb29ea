// The snowball itself: its crust, its layers and the light on it.
import browser
import math { tau }
import ../layout/geometry { Circle, Point, polar }
import ../layout/motion { Motion }
import ../layout/scene { Scene }
import ../layout/stage { Stage }
import ../rules/snowball { everyone }
import ./colors { tint_of }
import ./strokes { Pen, faded, fill, fill_circle, scatter, snow, stroke, trace_circle, trace_line }

pub fn paint_shadow(pen: Pen, stage: Stage) {
  ball = stage.ball()
  under = stage.ground_at(ball.center.x - ball.radius * stage.slope())
  pen.begin_path()
  pen.ellipse(
    under.x,
    under.y + ball.radius * 0.04,
    ball.radius * 0.6,
    ball.radius * 0.04,
    stage.slope().atan(),
    0,
    tau,
  )
  fill(pen, "#6573b844")
}

// The crust is a little uneven, which shows that it's turning.
fn trace_crust(pen: Pen, stage: Stage) {
  ball = stage.ball()
  trace_line(pen, List.filled_by(120, step => {
    angle = tau * F64(step) / 120.0
    bump = 0.004 * (angle * 7.0).sin()
      + 0.003 * (angle * 12.0 + 1.0).sin()
      + 0.003 * (angle * 23.0).sin()
    ball.center.plus(polar(angle + stage.turn, ball.radius * (1.0 + bump)))
  }))
}

pub fn paint_crust(pen: Pen, stage: Stage) {
  trace_crust(pen, stage)
  fill(pen, snow)
}

pub fn paint_layers(pen: Pen, scene: Scene, motion: Motion) {
  stage = motion.stage
  pen.save()
  pen.translate(stage.ball().center.x, stage.ball().center.y)
  pen.rotate(stage.turn)
  pen.scale(stage.scale(), stage.scale())
  for person, layer in scene.layers {
    faded(pen, 1.0 - motion.figures[person].away, () => {
      trace_line(pen, layer.edge)
      fill(pen, tint_of(scene.branches[person]).on_layer(person))
      stroke(pen, snow, 1.0 / stage.scale())
    })
  }

  pen.restore()
}

pub fn paint_lumps(pen: Pen, scene: Scene, motion: Motion) {
  for owner in everyone(motion.figures.size).sorted_by(it => -motion.figures[it].lump.radius) {
    lump = motion.figures[owner].lump
    (center, radius) = (motion.stage.place(lump.center), lump.radius * motion.stage.scale())
    if radius < 1.0 { break }

    // Each lump is a shade deeper than the one that it's in.
    depth = F64(min(scene.ball.dependence.holders_of(owner).size, 5))
    tint = tint_of(scene.branches[owner])
    lit = center.moved(-radius * 0.3, -radius * 0.4)
    shade = pen.create_radial_gradient(lit.x, lit.y, radius * 0.3, lit.x, lit.y, radius * 1.5)
    shade.add_color_stop(0, tint.color(0.975 - 0.025 * depth, strength: 0.15 + 0.12 * depth))
    shade.add_color_stop(1, tint.color(0.9 - 0.03 * depth, strength: 0.45 + 0.1 * depth))
    trace_circle(pen, Circle { center, radius })
    pen.fill_style = shade
    pen.fill()
    stroke(pen, tint.color(0.74, strength: 0.8), 1.0)
  }
}

// The near side of the ball. When it's cut, its halves turn white and fall away to each side.
pub fn paint_shell(pen: Pen, stage: Stage) {
  cut = stage.cut()
  if cut == 0.0 { return paint_frost(pen, stage) }

  Circle { center, radius } = stage.ball()
  for side in [-1.0, 1.0] {
    faded(pen, 3.0 * (1.0 - cut), () => {
      pen.translate(center.x + side * cut * radius * 0.6, center.y + radius)
      pen.rotate(side * cut * 0.9)
      pen.begin_path()
      pen.rect(0, radius, side * radius * 2.0, -radius * 4.0)
      pen.clip()
      pen.translate(-center.x, -center.y - radius)
      faded(pen, cut * 8.0, () => paint_crust(pen, stage))
      paint_frost(pen, stage)
    })
  }
}

// The frost and the shading that make a disc look like a ball.
fn paint_frost(pen: Pen, stage: Stage) {
  Circle { center, radius } = stage.ball()
  lit = center.moved(-radius * 0.35, -radius * 0.4)
  light = pen.create_radial_gradient(lit.x, lit.y, 0, lit.x, lit.y, radius * 1.55)
  light.add_color_stop(0, "#ffffff70")
  light.add_color_stop(0.45, "#ffffff10")
  light.add_color_stop(0.7, "#6672c422")
  light.add_color_stop(1, "#4a55a888")
  trace_crust(pen, stage)
  pen.fill_style = light
  pen.fill()

  for grain in 0..110 {
    at = center.plus(
      polar(scatter(grain, 9) * tau + stage.turn, radius * 0.97 * scatter(grain, 10).sqrt())
    )
    fill_circle(pen, at, radius * (0.003 + 0.008 * scatter(grain, 11)), "#ffffffb0")
  }
}
