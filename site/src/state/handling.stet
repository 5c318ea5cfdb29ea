// The moving picture, and what a mouse or a finger does to it.
import extra/gestures
import extra/zoomable/zoom { Zoom }
import ../layout/geometry { Point }
import ../layout/labels { Label }
import ../layout/motion { Grip, Motion }
import ../layout/picking { person_at, pin_name_at }
import ./explorer
import ./selection
import ./timeline

pub var moving = Motion {}
pub live magnification = @moving.stage.zoom.scale

var pointers = gestures.Pointers.new()

// The person under a press, if they can be dragged.
pub var pressed: Size? = none

pub fn advance(width: F64, height: F64, seconds: F64) {
  (@moving.stage.width, @moving.stage.height) = (width, height)
  @moving.advance(explorer.scene, timeline.travel, seconds, spotlit: selection.spotlit)
}

pub fn show_names(placed: List<Label>) { @moving.names = placed }

fn point_of(event: PointerEvent) -> Point { Point { x: event.x, y: event.y } }

fn person_under(event: PointerEvent) -> Size? {
  person_at(@moving, point_of(event), explorer.scene)
}

pub fn press(event: PointerEvent) {
  @pointers.press(event)
  let_go()
  person = person_under(event) else return
  if event.button == 0
      and @pointers.count() == 1
      and explorer.ball.fates[person] is :packed | :lifted {
    @pressed = person
  }
}

pub fn move(event: PointerEvent) {
  if @pointers.count() == 0 {
    selection.hover(person_under(event))
    return pin_name_at(edit @moving, point_of(event), selection.spotlit)
  }

  gesture = @pointers.move(event) else return
  person = @pressed else return @moving.stage.follow(gesture)
  @moving.grip = Grip { person, at: @moving.stage.unmagnified(point_of(event)) }
}

pub fn release(event: PointerEvent) {
  if @pointers.lift(event) {
    selection.choose(person_under(event))
    pin_name_at(edit @moving, point_of(event), selection.spotlit)
  }

  if @moving.grip is some(grip) {
    selection.clear()
    is_outside = @moving.stage.ball().gap_to(grip.at) > 0.0
    if is_outside { explorer.lift(grip.person) } else { explorer.put_back(grip.person) }
  }

  let_go()
}

pub fn cancel(event: PointerEvent) {
  @pointers.cancel(event)
  let_go()
}

pub fn let_go() { (@pressed, @moving.grip) = (none, none) }

pub fn turn_wheel(event: PointerEvent) {
  if @moving.stage.turn_wheel(event) { event.prevent_default() }
}

pub fn zoom_by(factor: F64) {
  if factor == 0.0 { return zoom_out() }
  @moving.stage.follow(gestures.Motion {
    x: @moving.stage.width / 2.0,
    y: @moving.stage.height / 2.0,
    scale: factor,
  })
}

fn zoom_out() { @moving.stage.zoom = Zoom.new() }

live lifted_count = explorer.ball.lifted.size

// Cutting, melting and rearranging happen all over the ball, and would be missed from close up.
task stand_back {
  restart on explorer.mode, @lifted_count

  zoom_out()
}
