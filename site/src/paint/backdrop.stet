// The evening sky and the neighborhood, which slide past as the ball rolls.
import browser
import ../layout/geometry { Point }
import ../layout/stage { Stage, stride }
import ./strokes { Pen, fill, fill_circle, scatter, trace_line }

// `level` is a share of the stage's height, and `pace` a share of the ball's speed.
data Ridge { level: F64, swell: F64, pace: F64, color: Text }

const mountains = Ridge { level: 0.6, swell: 34.0, pace: 0.08, color: "#625f9f" }
const village = Ridge { level: 0.73, swell: 12.0, pace: 0.3, color: "#8489c0" }

pub fn paint(pen: Pen, stage: Stage) {
  paint_sky(pen, stage)
  paint_ridge(pen, stage, mountains)
  paint_village(pen, stage)
  paint_ridge(pen, stage, village)
}

fn paint_sky(pen: Pen, stage: Stage) {
  sky = pen.create_linear_gradient(0, 0, 0, stage.height * 0.7)
  sky.add_color_stop(0, "#141a42")
  sky.add_color_stop(0.5, "#383879")
  sky.add_color_stop(0.8, "#97699f")
  sky.add_color_stop(1, "#f0a796")
  pen.fill_style = sky
  pen.fill_rect(0, 0, stage.width, stage.height)

  for star in 0..50 {
    at = Point { x: scatter(star, 1) * stage.width, y: scatter(star, 2) * stage.height * 0.4 }
    fill_circle(pen, at, 0.4 + scatter(star, 3) * 0.7, "#ffffff88")
  }
}

fn Ridge.shift(self, stage: Stage) -> F64 { stage.travel * stride * @pace }

fn Ridge.top_at(self, stage: Stage, x: F64) -> Point {
  along = x + @shift(stage) + @level * 900.0
  rise = (along / 150.0).sin() + 0.4 * (along / 57.0).sin()
  Point {
    x,
    y: stage.height * @level + rise * @swell + (x - stage.width / 2.0) * stage.slope() * 0.3,
  }
}

fn paint_ridge(pen: Pen, stage: Stage, ridge: Ridge) {
  trace_line(pen, List.filled_by(61, it => ridge.top_at(stage, stage.width * F64(it) / 60.0)))
  pen.line_to(stage.width, stage.height)
  pen.line_to(0, stage.height)
  fill(pen, ridge.color)
}

fn paint_village(pen: Pen, stage: Stage) {
  plot_width = 34.0
  first = (village.shift(stage) / plot_width).to_int_clamped() - 1
  for plot in first..first + (stage.width / plot_width).to_int_clamped() + 4 {
    foot = village.top_at(stage, F64(plot) * plot_width - village.shift(stage)).moved(0.0, 3.0)
    use = scatter(plot, 4)
    if use < 0.3 {
      paint_house(pen, foot, 15.0 + scatter(plot, 5) * 9.0)
    } else if use < 0.7 {
      paint_pine(pen, foot, 22.0 + scatter(plot, 5) * 20.0)
    }
  }
}

fn paint_house(pen: Pen, foot: Point, height: F64) {
  eaves = foot.moved(0.0, -height)
  pen.fill_style = "#403f7a"
  pen.fill_rect(eaves.x - 12.0, eaves.y, 24, height)
  trace_line(pen, [eaves.moved(-15.0, 1.0), eaves.moved(0.0, -11.0), eaves.moved(15.0, 1.0)])
  fill(pen, "#b3b7e0")
  pen.fill_style = "#ffd98a"
  for left in [-8.0, 3.0] { pen.fill_rect(eaves.x + left, eaves.y + 4.0, 5, 5) }
}

fn paint_pine(pen: Pen, foot: Point, height: F64) {
  for tier in 0..3 {
    base = foot.moved(0.0, -height * 0.25 * F64(tier))
    half = height * (0.3 - 0.06 * F64(tier))
    trace_line(pen, [base.moved(-half, 0.0), base.moved(0.0, -height * 0.5), base.moved(half, 0.0)])
    fill(pen, "#3f4680")
  }
}

pub fn paint_snowfall(pen: Pen, stage: Stage, seconds: F64) {
  for flake in 0..60 {
    nearness = 0.3 + 0.7 * scatter(flake, 6)
    drift = 12.0 * (seconds * 0.7 + F64(flake)).sin() - stage.travel * stride * nearness * 0.6
    x = (scatter(flake, 7) * stage.width + drift).floor_mod(stage.width)
    y = (scatter(flake, 8) * stage.height + seconds * 32.0 * nearness).floor_mod(stage.height)
    fill_circle(pen, Point { x, y }, 2.2 * nearness, "#ffffff99")
  }
}
