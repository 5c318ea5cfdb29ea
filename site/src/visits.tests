// Helpers for the page tests, in four groups: opening the page, taking steps, reading what it says,
// and the picture. The choirs to give them are in rules/choirs.tests.
import test_tabs { BrowserTab, TestColor, TestFile, css, open_blank_tab, role, wait }
import ./layout/geometry { Point }
import ./layout/layers { layers_of }
import ./layout/stage { Stage }
import ./rules/network { Network }
import ./rules/roster { Roster }
import ./rules/sample
import ./rules/snowball { Snowball }

// Opening the page. Each of these gives a new tab, in which nothing is animated.

// The sample, on a desktop.
pub fn open_still() -> BrowserTab { visit_still(open_blank_tab(), 1400, 900) }

// The sample, on a small touch screen.
pub fn open_phone() -> BrowserTab {
  tab = open_blank_tab()
  tab.add_touch_screen()
  visit_still(tab, 320, 600)
}

// With reduced motion the ball starts at the last date, and each change shows in the next frame.
fn visit_still(tab: BrowserTab, width: Int, height: Int) -> BrowserTab {
  tab.set_reduced_motion(true)
  tab.resize(width, height)
  tab.set_frame_rate(4)
  tab.visit("/")
  tab
}

// The choir in this list, on a desktop.
pub fn open_with(list: Str) -> BrowserTab {
  tab = open_still()
  start_with(tab, list)
  tab
}

pub fn open_sliced() -> BrowserTab {
  tab = open_still()
  tab.click("Slice")
  let_it_draw()
  tab
}

// The page as it opens when the browser already has this saved record.
pub fn open_saved(text: Str) -> BrowserTab {
  tab = open_still()
  tab.store(:local, "choir", text)
  tab.reload()
  tab
}

// Taking steps in a tab that's open.

pub fn let_it_draw() { wait(600ms) }

// Pastes a list into the dialog, and presses Start.
pub fn start_with(tab: BrowserTab, list: Str) {
  tab.click("Use your own choir")
  tab.paste("Its members", list)
  tab.click("Start")
  let_it_draw()
}

// The same, with a file in place of the list.
pub fn start_with_file(tab: BrowserTab, contents: [u8]) {
  tab.click("Use your own choir")
  drop_file(tab, contents)
  tab.click("Start")
}

// Drops a file on the dialog, which has to be open already.
pub fn drop_file(tab: BrowserTab, contents: [u8]) {
  tab.add_file("choir.csv", "text/csv", contents)
  tab.drop_files(css(".drop-zone"), ["choir.csv"])
}

pub fn download(tab: BrowserTab) -> TestFile {
  tab.click("More")
  tab.click("Download as CSV")
  [file] = tab.downloads() else panic("one file was downloaded")
  file
}

// Lifts someone from their profile, so they needn't be in the ranking.
pub fn lift(tab: BrowserTab, name: Str) {
  tab.click("Find {name}")
  tab.click("Lift {name} out")
  let_it_draw()
}

// The stops of `with_leavers`.
pub table Day | stop: Int {
  feb_3       | 4
  feb_10      | 5
  mar_3       | 6
  mar_10      | 7
}

pub fn go_to(tab: BrowserTab, day: Day) {
  tab.type("Date", "{day.stop}")
  let_it_draw()
}

// Fills in the form for a member, which has to be open already.
pub fn fill_in(tab: BrowserTab, name: Str, joined: Str, inviters: [Str]) {
  tab.type(role(:field, "Name"), name)
  tab.type("Joined on", joined)
  for inviter in inviters { tab.type("Everyone who invited them", "{inviter},") }
}

// A blank date clears it.
pub fn set_leaving_date(tab: BrowserTab, name: Str, date: Str) {
  tab.click("Edit {name}")
  tab.type("Left on", date)
  tab.click("Save")
  let_it_draw()
}

// Reading what the page says.

pub fn tally(tab: BrowserTab) -> List<Text> { tab.texts(css(".tally p:not(.date)")) }

// Each row of the ranking, as in "Dot 12".
pub fn ranking(tab: BrowserTab) -> List<Text> {
  (names, costs) = (tab.texts(css(".ranking .name")), tab.texts(css(".ranking .cost")))
  List.filled_by(names.size, it => "{names[it]} {costs[it]}")
}

// Each route in the key, as in "via Priya 2".
pub fn key_of(tab: BrowserTab) -> List<Text> { tab.texts(css(".branches li")) }

// What the panel says of who has melted, and who's saved.
pub fn aftermath(tab: BrowserTab) -> List<Text> { tab.texts(css(".aftermath p")) }

// What the open profile says of who would melt, or of why its person isn't in the ball.
pub fn stakes(tab: BrowserTab) -> List<Text> { tab.texts(css(".profile p")) }

// The badges in the table's "Invited by" column.
pub fn inviters_of(tab: BrowserTab, name: Str) -> List<Text> {
  tab.texts(css("tbody tr:has([aria-label='Find {name}']) .badge"))
}

// Why a dialog has refused what it was given.
pub fn refusals(tab: BrowserTab) -> List<Text> { tab.texts(css("dialog [role=alert]")) }

// Looking at the picture, and pointing at it.

pub fn color_at(tab: BrowserTab, at: Point) -> TestColor { tab.color_at(css("canvas"), at.x, at.y) }

pub fn open_stage(tab: BrowserTab) -> Stage {
  box = tab.bounding_box(css("canvas"))
  Stage { width: box.width, height: box.height, opening: 1.0 }
}

// Where a member sits in the slice.
pub fn seat_of(tab: BrowserTab, name: Str, among: Roster = sample.choir()) -> Point {
  choir = Network(among)
  person = choir.find(name) else panic("that's one of the members")
  open_stage(tab).place(layers_of(Snowball(choir.people, []))[person].middle)
}

// Clicks a point of the picture, and gives the name on any profile that then shows.
pub fn pick(tab: BrowserTab, at: Point) -> List<Text> {
  point(tab, at)
  tab.pointer_down()
  tab.pointer_up()
  tab.texts(css(".profile h2"))
}

pub fn point(tab: BrowserTab, at: Point) { tab.point_at(css("canvas"), at.x, at.y) }

// This leaves the button held.
pub fn carry(tab: BrowserTab, from: Point, to: Point) {
  point(tab, from)
  tab.pointer_down()
  point(tab, to)
}
