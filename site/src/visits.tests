// Helpers for the page tests.
import test_tabs { BrowserTab, TestColor, css, open_blank_tab, role, wait }
import ./layout/geometry { Point }
import ./layout/layers { layers_of }
import ./layout/stage { Stage }
import ./rules/network { Network }
import ./rules/roster { Roster }
import ./rules/sample
import ./rules/snowball { Snowball }

// The sample, on a desktop.
pub fn open_still() -> BrowserTab { visit_still(open_blank_tab(), 1400, 900) }

// The sample, on a small touch screen.
pub fn open_phone() -> BrowserTab {
  tab = open_blank_tab()
  tab.add_touch_screen()
  visit_still(tab, 320, 600)
}

// With reduced motion the ball starts at the last date, and each change shows in the next frame.
fn visit_still(tab: BrowserTab, width: Int, height: Int) -> BrowserTab {
  tab.set_reduced_motion(true)
  tab.resize(width, height)
  tab.set_frame_rate(4)
  tab.visit("/")
  tab
}

// The choir in this list, on a desktop.
pub fn open_with(list: Str) -> BrowserTab {
  tab = open_still()
  start_with(tab, list)
  tab
}

pub fn open_sliced() -> BrowserTab {
  tab = open_still()
  tab.click("Slice")
  let_it_draw()
  tab
}

pub fn let_it_draw() { wait(600ms) }

// Pastes a list into the dialog of a page that's open already, and presses Start.
pub fn start_with(tab: BrowserTab, list: Str) {
  tab.click("Use your own choir")
  tab.paste("Its members", list)
  tab.click("Start")
  let_it_draw()
}

// The stops of `with_leavers`.
pub table Day | stop: Int {
  feb_3       | 4
  feb_10      | 5
  mar_3       | 6
  mar_10      | 7
}

pub fn go_to(tab: BrowserTab, day: Day) {
  tab.type("Date", "{day.stop}")
  let_it_draw()
}

// A blank date clears it.
pub fn set_leaving_date(tab: BrowserTab, name: Str, date: Str) {
  tab.click("Edit {name}")
  tab.type("Left on", date)
  tab.click("Save")
  let_it_draw()
}

pub fn color_at(tab: BrowserTab, at: Point) -> TestColor { tab.color_at(css("canvas"), at.x, at.y) }

pub fn open_stage(tab: BrowserTab) -> Stage {
  box = tab.bounding_box(css("canvas"))
  Stage { width: box.width, height: box.height, opening: 1.0 }
}

// Where a member sits in the slice.
pub fn seat_of(tab: BrowserTab, name: Str, among: Roster = sample.choir()) -> Point {
  choir = Network(among)
  person = choir.find(name) else panic("that's one of the members")
  open_stage(tab).place(layers_of(Snowball(choir.people, []))[person].middle)
}

// Clicks a point of the picture, and gives the name on any profile that then shows.
pub fn pick(tab: BrowserTab, at: Point) -> List<Text> {
  point(tab, at)
  tab.pointer_down()
  tab.pointer_up()
  tab.texts(css(".profile h2"))
}

pub fn point(tab: BrowserTab, at: Point) { tab.point_at(css("canvas"), at.x, at.y) }

// This leaves the button held.
pub fn carry(tab: BrowserTab, from: Point, to: Point) {
  point(tab, from)
  tab.pointer_down()
  point(tab, to)
}

// Each row of the ranking, as in "Dot 12".
pub fn ranking(tab: BrowserTab) -> List<Text> {
  (names, costs) = (tab.texts(css(".ranking .name")), tab.texts(css(".ranking .cost")))
  List.filled_by(names.size, it => "{names[it]} {costs[it]}")
}

pub fn tally(tab: BrowserTab) -> List<Text> { tab.texts(css(".tally p:not(.date)")) }

// Fills in the form for a member, which has to be open already.
pub fn fill_in(tab: BrowserTab, name: Str, joined: Str, inviters: [Str]) {
  tab.type(role(:field, "Name"), name)
  tab.type("Joined on", joined)
  for inviter in inviters { tab.type("Everyone who invited them", "{inviter},") }
}
