// The slope, with the dates marked along it.
import browser
import locale
import ../layout/stage { Stage, stride }
import ../rules/snowball { Stop }
import ./strokes { Pen, fill, font, snow, stroke, trace_line, write }

pub fn paint(pen: Pen, stage: Stage) {
  (left, right) = (stage.ground_at(0.0), stage.ground_at(stage.width))
  shade = pen.create_linear_gradient(0, left.y, -200.0 * stage.slope(), left.y + 200.0)
  shade.add_color_stop(0, "#eef2ff")
  shade.add_color_stop(1, "#bac6ee")
  trace_line(pen, [left, right, right.moved(0.0, stage.height), left.moved(0.0, stage.height)])
  pen.fill_style = shade
  pen.fill()
}

pub fn paint_dates(pen: Pen, stage: Stage, stops: [Stop]) {
  for number, stop in stops {
    at = stage.stop_at(number)
    if not -stride < at.x < stage.width + stride { continue }

    trace_line(pen, [at.moved(0.0, 7.0), at.moved(0.0, 13.0)])
    stroke(pen, "#a3afdc", 2.0)
    pen.font = font(11.0, weight: 500)
    write(
      pen,
      "{locale.date(stop.date, style: :short_month)} {stop.date.day}",
      at.moved(0.0, 24.0),
      "#556199",
    )
    if number == 0 or stops[number - 1].date.year != stop.date.year {
      pen.font = font(22.0, weight: 700)
      write(pen, "{stop.date.year}", at.moved(0.0, 48.0), "#7380ba")
    }
  }
}

pub fn paint_loose_sign(pen: Pen, stage: Stage) {
  pen.font = font(12.0, weight: 500)
  pen.text_align = :right
  write(pen, "No route in", stage.ground_at(stage.width * 0.95 + 10.0).moved(0.0, 12.0), "#556199")
}
