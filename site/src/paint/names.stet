// The names beside the heads.
import browser
import unicode
import ../layout/labels { Label, Side, arrange }
import ../layout/motion { Motion }
import ../layout/places { is_puddle_crowded }
import ../layout/scene { Mode, Scene }
import ../layout/stage { Stage }
import ../rules/snowball { Fate, everyone }
import ./strokes { Pen, font, ink, write }

// More than this couldn't be read, and would be slow to find room for.
const most_names = 120
const longest_name = 20

pub fn paint(pen: Pen, scene: Scene, motion: Motion) {
  pen.font = font_for(motion.stage)
  for label in motion.names { paint_name(pen, caption(scene, label.person), label) }
}

// The names that are to be shown, and where. The pen only measures them.
pub fn place(pen: Pen, scene: Scene, motion: Motion, spotlit: Size?) -> List<Label> {
  pen.font = font_for(motion.stage)
  place_by(scene, motion, spotlit, text => pen.measure_text(text).width)
}

fn font_for(stage: Stage) -> Text {
  font(if stage.width < 500.0 { 10.5 } else { 12.0 })
}

fn place_by(scene: Scene, motion: Motion, spotlit: Size?, width_of: fn(Str) -> F64) -> List<Label> {
  heads = motion.heads()
  var named = everyone(heads.size)
    .filter(it => motion.figures[it].is_drawn())
    .filter(it => (it == spotlit or is_named(scene, motion, it)) and motion.stage.shows(heads[it]))
  if scene.mode != :whole and is_puddle_crowded(motion.stage, scene.those(:melted).size) {
    named.retain(it => it == spotlit or scene.fate(it) != :melted)
  }

  named.sort_by(it => (it != spotlit, -scene.ball.dependence.dependents[it].size))
  named.truncate(most_names)

  wanted = named.map(person => Label {
    person,
    width: width_of(caption(scene, person)),
    must_show: person == spotlit,
    side: side_for(scene.fate(person), scene.mode),
    spot: if motion.pinned is some(it) and it.person == person { it.spot } else { 0 },
  })

  arrange(wanted, heads, motion.stage.width)
}

// A lump's owner also has the number of those in it who count.
fn caption(scene: Scene, person: Size) -> Text {
  name = shortened(scene.ball.people[person].name)
  cost = scene.ball.dependence.cost(person, scene.census)
  if scene.mode == :lumpy and cost > 0 { "{name} +{cost}" } else { name }
}

fn shortened(name: Str) -> Text {
  if unicode.grapheme_count(name) <= longest_name { return name }
  "{unicode.first_graphemes(name, longest_name - 1)}…"
}

fn is_named(scene: Scene, motion: Motion, person: Size) -> Bool {
  if scene.mode == :whole {
    is_leaving = scene.ball.people[person].left is some(day) and scene.date == day
    return motion.stage.opening == 0.0 and (motion.figures[person].away == 1.0 or is_leaving)
  }

  is_falling = 0.0 < motion.figures[person].away < 1.0
  motion.stage.cut() > 0.8 and scene.census.has_joined(person) and not is_falling
}

table side_for(fate: Fate?, mode: Mode) -> Side {
  some(:lifted) | _      => :underfoot
  some(:packed) | _      => :below
  some(:melted) | :whole => :above
  some(:melted) | _      => :below
  _             | _      => :above
}

// A name that's below its head is on snow or water, and the others show against the night.
fn paint_name(pen: Pen, name: Str, label: Label) {
  (color, halo) = if label.side != :below { ("white", "#1d244799") } else { (ink, "#ffffffcc") }
  pen.stroke_style = halo
  pen.line_width = 3
  pen.stroke_text(name, label.center.x, label.center.y)
  pen.fill_style = color
  pen.fill_text(name, label.center.x, label.center.y)
}
