const hair = 0.000001

test "the wheel zooms round the pointer while Ctrl or Command is held, and not otherwise" {
  var shown = Stage { width: 900.0, height: 600.0 }
  pointer = Point { x: 200.0, y: 450.0 }
  plain = PointerEvent { x: pointer.x, y: pointer.y, dy: -100.0, shift: each(true, false) }
  expect not shown.turn_wheel(plain) and shown.zoom == Zoom.new()

  held = each(PointerEvent { ..plain, ctrl: true }, PointerEvent { ..plain, meta: true })
  expect shown.turn_wheel(held) and 1.0 < shown.zoom.scale < 2.0
  expect shown.unmagnified(pointer).distance(pointer) < hair

  for _ in 0..100 { expect shown.turn_wheel(held) }
  expect shown.zoom.scale == 16.0 and shown.unmagnified(pointer).distance(pointer) < hair

  for _ in 0..100 { expect shown.turn_wheel(PointerEvent { ..held, dy: 100.0 }) }
  expect shown.zoom == Zoom.new()
}

// `at` is a share of the canvas, and `stretch` gives a factor from a quarter to four.
data Gesture { at: (u8, u8), slide: (i8, i8), stretch: i8 }

test "after any gestures the picture fills the canvas, and a press finds what's drawn under it" (
  width: u8,
  height: u8,
  made: List<Gesture>,
) {
  size = Point { x: 280.0 + 4.0 * F64(width), y: 400.0 + 2.0 * F64(height) }
  var shown = Stage { width: size.x, height: size.y }
  for gesture in made {
    at = Point { x: size.x * F64(gesture.at.0) / 255.0, y: size.y * F64(gesture.at.1) / 255.0 }
    shown.follow(gestures.Motion {
      x: at.x,
      y: at.y,
      dx: 8.0 * F64(gesture.slide.0),
      dy: 8.0 * F64(gesture.slide.1),
      scale: (2.0).pow(F64(gesture.stretch) / 64.0),
    })

    (first, last) = (shown.corner(), shown.magnified(Circle { center: size }).center)
    expect first.x < hair and first.y < hair and last.x > size.x - hair and last.y > size.y - hair
    expect shown.magnified(Circle { center: shown.unmagnified(at) }).center.distance(at) < hair
  }
}
