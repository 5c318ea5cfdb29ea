// The slope, with the dates marked along it.
import browser
import locale
import math { tau }
import ../layout/places { puddle_center, puddle_width }
import ../layout/stage { Stage, stride }
import ../rules/calendar { Stop }
import ./strokes { Pen, faded, fill, font, snow, stroke, trace_line, write }

pub fn paint(pen: Pen, stage: Stage) {
  (left, right) = (stage.ground_at(0.0), stage.ground_at(stage.width))
  shade = pen.create_linear_gradient(0, left.y, -200.0 * stage.slope(), left.y + 200.0)
  shade.add_color_stop(0, "#eef2ff")
  shade.add_color_stop(1, "#bac6ee")
  trace_line(pen, [left, right, right.moved(0.0, stage.height), left.moved(0.0, stage.height)])
  pen.fill_style = shade
  pen.fill()
}

pub fn paint_dates(pen: Pen, stage: Stage, stops: [Stop]) {
  for number, stop in stops {
    at = stage.stop_at(number)
    if not -stride < at.x < stage.width + stride { continue }

    trace_line(pen, [at.moved(0.0, 7.0), at.moved(0.0, 13.0)])
    stroke(pen, "#a3afdc", 2.0)
    pen.font = font(11.0, weight: 500)
    write(
      pen,
      "{locale.date(stop.date, style: :short_month)} {stop.date.day}",
      at.moved(0.0, 24.0),
      "#556199",
    )
    if number == 0 or stops[number - 1].date.year != stop.date.year {
      pen.font = font(22.0, weight: 700)
      write(pen, "{stop.date.year}", at.moved(0.0, 48.0), "#7380ba")
    }
  }
}

// The sign is edged with snow, so that it can be read over a wide puddle's drops.
pub fn paint_loose_sign(pen: Pen, stage: Stage, caption: Str) {
  at = stage.ground_at(stage.width * 0.95 + 10.0).moved(0.0, 12.0)
  faded(pen, stage.cut(), () => {
    pen.font = font(12.0, weight: 500)
    pen.text_align = :right
    pen.stroke_style = "#eaeefd"
    pen.line_width = 6
    pen.stroke_text(caption, at.x, at.y)
    write(pen, caption, at, "#556199")
  })
}

// The puddle spreads as its `drops` fall, and `fallen` is the share of them that have.
pub fn paint_puddle(pen: Pen, stage: Stage, drops: Size, fallen: F64) {
  reach = (puddle_width(stage, drops) * 0.56 + 30.0) * fallen
  trace_line(pen, List.filled_by(90, step => {
    angle = tau * F64(step) / 90.0
    bulge = angle.sin().abs().pow(0.6).copysign(angle.sin())
    depth = bulge * (33.0 + (angle * 7.0).sin() * 1.5) * fallen.sqrt()
    puddle_center(stage).moved(angle.cos() * reach, depth)
  }))

  pen.close_path()
  fill(pen, "#9fd0f5")
  stroke(pen, "#cbe8ff", 3.0)
}
