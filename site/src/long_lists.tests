// The panel's lists of more than twelve names, which open from their count.
import test_tabs { BrowserTab, css, role }
import ./rules/choirs { with_leavers }
import ./visits { aftermath, fill_in, go_to, let_it_draw, lift, open_phone, open_with, start_with }

with test_tabs

fn guests(count: Size) -> List<Text> { List.filled_by(count, it => "Guest {(it + 1).zero_pad(2)}") }

// Ann invited Bo and Cy, and fifteen guests joined, one a day from the first of February.
fn guests_invited_by(inviters: Str) -> Text {
  var rows = "Ann,2026-01-06,,yes\nBo,2026-01-13,Ann\nCy,2026-01-20,Ann\n"
  for before, guest in guests(15) {
    rows.add("{guest},2026-02-{(before + 1).zero_pad(2)},{inviters}\n")
  }

  rows
}

fn go_to_february(tab: BrowserTab, day: Int) {
  tab.type("Date", "{day + 2}")
  expect tab.texts(css(".tally .date")) == ["Feb {day}, 2026"]
}

fn opened(tab: BrowserTab) -> List<Text> { tab.texts(css("#story ol li")) }

// The page would take a quick press in the same place for half of a double one.
fn press(tab: BrowserTab, target: Str) {
  tab.click(target)
  let_it_draw()
}

test "everyone who melts can be read, and the list follows the date" {
  set_time_limit(120s)
  tab = open_with(guests_invited_by("Bo"))
  tab.click("Lift Bo")
  expect aftermath(tab) == ["15 members melt: {guests(11).join(", ")} and 4 others."]
  tab.click("4 others")
  expect opened(tab) == guests(15)
  go_to_february(tab, 13)
  expect opened(tab) == guests(13)
  go_to_february(tab, 12)
  expect aftermath(tab) == ["12 members melt: {guests(11).join(", ")} and Guest 12."]
  expect opened(tab).is_empty() and tab.count(css(".aftermath button")) == 0
}

test "a profile can show all whom someone invited, and all who would melt" {
  set_time_limit(120s)
  tab = open_with(guests_invited_by("Bo"))
  tab.click(css(".ranking .name", text: "Bo"))
  for part in [".profile dl", ".profile > :not(dl, header)"] {
    press(tab, css("{part} [aria-expanded=false]"))
    expect opened(tab) == guests(15)
    press(tab, css("{part} [aria-expanded=true]"))
    expect opened(tab).is_empty()
  }
}

test "everyone who's saved by another route can be read" {
  set_time_limit(120s)
  tab = open_with(guests_invited_by("Bo; Cy"))
  lift(tab, "Bo")
  expect aftermath(tab)
    == ["Nobody melts.", "Saved by another route: {guests(11).join(", ")} and 4 others."]
  tab.click("4 others")
  expect opened(tab) == guests(15)
}

test "an open list follows the lifts and any edit, and the next lift's starts closed" {
  set_time_limit(180s)
  tab = open_with(guests_invited_by("Bo"))
  tab.click("Lift Bo")
  tab.click("4 others")
  tab.click("Edit Bo")
  tab.type(role(:field, "Name"), "Bob")
  tab.click("Save")
  let_it_draw()
  expect opened(tab) == guests(15)

  tab.click("Add a member")
  fill_in(tab, "Zed", "2026-01-14", ["Bob"])
  tab.click("Save")
  tab.click("Delete Guest 15")
  expect opened(tab) == ["Zed"] + guests(14)
  tab.type("Date", "0")
  tab.type("Date", "17")
  expect opened(tab) == ["Zed"] + guests(14)

  tab.click("Lift Ann")
  expect opened(tab) == ["Zed", "Cy"] + guests(14)
  press(tab, "Put everyone back")
  tab.click("Lift Bob")
  expect opened(tab).is_empty() and tab.is_visible("4 others")
}

test "a profile's list stays open while its person is moved, and someone else's starts closed" {
  set_time_limit(120s)
  tab = open_with(guests_invited_by("Bo"))
  tab.click("Find Bo")
  press(tab, css(".profile dl button"))
  tab.click("Add a member")
  fill_in(tab, "Abe", "2026-01-07", ["Ann"])
  tab.click("Save")
  tab.click("Delete Guest 15")
  expect opened(tab) == guests(14)
  tab.click("Find Ann")
  tab.click("Find Bo")
  expect opened(tab).is_empty() and tab.count(css(".profile [aria-expanded=false]")) == 2
}

test "the keyboard opens a list, goes into it and closes it, and never loses its place" {
  set_time_limit(120s)
  tab = open_with(guests_invited_by("Bo"))
  tab.click("Lift Bo")
  tab.press_in("4 others", "enter")
  expect opened(tab) == guests(15) and tab.is_focused("Show fewer")
  tab.press("tab")
  expect tab.is_focused(css("#story ol"))
  tab.press("shift+tab")
  tab.press("space")
  expect opened(tab).is_empty() and tab.is_focused("4 others")
}

test "a finger opens a list of 200 on a phone, where it fits and scrolls to its end" {
  set_time_limit(300s)
  names = crowd("Guest Featherstonehaugh-Cholmondeley", 200)
  rows = List.filled_by(200, it => "{names[it]},{2100 + it}-01-01,Bo")
  tab = open_phone()
  tab.set_frame_rate(1)
  start_with(tab, "Ann,2026-01-06\nBo,2026-01-13,Ann\n{rows.join("\n")}")
  tab.tap("Lift Bo")
  let_it_draw()
  tab.tap("189 others")
  expect opened(tab) == names
  for part in ["html", "#story", "#story ol"] { expect not tab.overflows_horizontally(css(part)) }

  last = css("#story li:last-child")
  expect not tab.bounding_box(last).overlaps(tab.bounding_box(css("#story ol")))
  tab.scroll_by(css("#story ol"), 0.0, 100000.0)
  let_it_draw()
  expect tab.bounding_box(last).overlaps(tab.bounding_box(css("#story ol")))
  tab.tap("Show fewer")
  expect opened(tab).is_empty()
}

// These are in order of joining, which is the reverse of the alphabet's.
fn crowd(kind: Str, count: Size) -> List<Text> {
  List.filled_by(count, it => "{kind} {(count - it).zero_pad(3)}")
}

// The hosts invited Bo, who invited the guests and the spares. The spares have a longer way in too.
fn choir_round_bo(count: Size) -> Text {
  (hosts, spares) = (crowd("Host", count), crowd("Spare", count))
  var rows = "Bo,2300-01-01,{hosts.reversed().join("; ")}\n"
  rows.add("Cy,2301-01-01,{hosts[0]}\nDi,2302-01-01,Cy\n")
  for place, guest in crowd("Guest", count) {
    rows.add("{hosts[place]},{2000 + place}-01-01,,yes\n")
    rows.add("{guest},{2400 + place}-01-01,Bo\n")
    rows.add("{spares[place]},{2700 + place}-01-01,Bo; Di\n")
  }

  rows
}

// Opens each list in the panel that ends in a count, checks it against that, and closes it again.
fn read_cut_lists(tab: BrowserTab) -> List<List<Text>> {
  closed = tab.texts(css("#story"))
  var lists = List<List<Text>>()
  for part in ["dd:nth-of-type(2)", "dd:nth-of-type(3)", "p:nth-of-type(1)", "p:nth-of-type(2)"] {
    sentence =
      tab.texts(css("#story {part}")).first_where(it => it.contains(" others")) else continue
    press(tab, css("#story {part} [aria-expanded=false]"))
    names = opened(tab)
    expect sentence.contains("{names[..11].join(", ")} and {names.size - 11} others")
    press(tab, css("#story [aria-expanded=true]"))
    expect tab.texts(css("#story")) == closed
    lists.push(names)
  }

  expect closed[0].split_text(" others").list().size == lists.size + 1
  lists
}

test "each list that's cut opens to just the people whom it counts, in order of joining" {
  set_time_limit(180s)
  count = each(12, 13, 40)
  (hosts, invited, spares) = (crowd("Host", count), crowd("Guest", count), crowd("Spare", count))
  tab = open_with(choir_round_bo(count))
  tab.click(css(".ranking .name", text: "Bo"))
  expect read_cut_lists(tab) == [hosts, invited + spares, invited].filter(it => it.size > 12)
  tab.click("Lift Bo out")
  expect read_cut_lists(tab) == [invited, spares].filter(it => it.size > 12)
}

test "twelve inviters are still in the order in which they were written" {
  set_time_limit(120s)
  tab = open_with(choir_round_bo(12))
  tab.click(css(".ranking .name", text: "Bo"))
  written = crowd("Host", 12).reversed()
  expect tab.texts(css(".profile dd"))[1] == "{written[..11].join(", ")} and Host 012"
}

test "a list of those still singing is cut and opened by their number, and counts the rest" {
  set_time_limit(180s)
  rows = List.filled_by(20, it => {
    left = if it < 6 { "2026-03-03" } else if it < 9 { "2026-03-10" } else { "" }
    "{guests(20)[it]},2026-01-27,Bo,,{left}"
  })

  tab = open_with("{with_leavers}\n{rows.join("\n")}")
  is_lifted = each(true, false)
  part = if is_lifted { ".aftermath" } else { ".profile > :not(dl, header)" }
  tab.click(if is_lifted { "Lift Bo" } else { css(".ranking .name", text: "Bo") })
  go_to(tab, :mar_3)
  expect tab.is_visible("7 more have left.")
  press(tab, "5 others")
  singing: List<Text> = ["Ed", "Flo"] + guests(20)[6..]
  expect opened(tab) == singing and tab.is_visible("7 more have left.")

  go_to(tab, :mar_10)
  expect opened(tab).is_empty() and tab.count(css("{part} [aria-expanded]")) == 0
  expect tab.has_text(css("#story"), "Flo, {guests(19)[9..].join(", ")} and Guest 20")
  expect tab.is_visible("11 more have left.")

  tab.click("Everyone")
  everyone: List<Text> = ["Di (left)", "Ed (left)", "Flo"] + guests(9).map(it => "{it} (left)")
  expect opened(tab) == everyone + guests(20)[9..]
  expect not tab.has_text(css("#story"), "more have left")
}
