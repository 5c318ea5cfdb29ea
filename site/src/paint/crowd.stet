// Paints each person as their fate has left them.
import browser
import ../layout/geometry { Circle }
import ../layout/motion { Motion }
import ../layout/scene { Scene }
import ./colors { tint_of }
import ./singers
import ./strokes { Pen, faded, fill_circle, stroke }

pub fn paint(pen: Pen, scene: Scene, motion: Motion, spotlit: Size?, seconds: F64) {
  heads = motion.heads()
  if spotlit is some(person) { paint_halos(pen, scene, heads, person) }
  for person, head in heads {
    if not motion.figures[person].is_drawn() or not motion.stage.shows(head) { continue }

    // Those who have yet to join only show on the hill.
    opacity = if scene.census.has_joined(person) { 1.0 } else { 1.0 - motion.stage.rest() }
    away = motion.figures[person].away
    faded(pen, opacity, () => paint_person(pen, scene, away, person, head, seconds))
  }
}

// The person in the spotlight is ringed in gold, and those who'd melt without them in blue.
fn paint_halos(pen: Pen, scene: Scene, heads: [Circle], spotlit: Size) {
  for person in scene.census.joined_among(scene.ball.dependence.dependents[spotlit]) {
    fill_circle(pen, heads[person].center, heads[person].radius * 1.6, "#1f56c4")
  }

  fill_circle(pen, heads[spotlit].center, heads[spotlit].radius * 1.5 + 3.0, "#ffe27a")
  stroke(pen, "#a86f00", 1.5)
}

fn paint_person(pen: Pen, scene: Scene, away: F64, person: Size, head: Circle, seconds: F64) {
  tint = tint_of(scene.branches[person])
  fate = scene.fate(person)
  wetness = if fate == :melted { away * 5.0 } else { 0.0 }

  pen.translate(head.center.x, head.center.y)
  pen.scale(head.radius, head.radius)
  if fate == :lifted {
    sway = (seconds * 1.3 + F64(person)).sin()
    faded(pen, away * 4.0, () => singers.paint_balloon(pen, tint, sway))
  }

  faded(pen, away * 3.0 - 2.0 - wetness, () => singers.paint_coat(pen, tint))
  is_founder = scene.ball.people[person].is_founder
  has_left = scene.census.has_left(person)
  faded(pen, 1.0 - wetness, () => {
    singers.paint_head(pen, tint, is_founder, has_left, is_tiny: head.radius < 4.0)
  })

  faded(pen, wetness, () => singers.paint_drop(pen, has_left))
}
