import test_tabs { BrowserTab, css }
import ./visits { let_it_draw, open_still, start_with }

with test_tabs

fn guests(count: Size) -> List<Text> { List.filled_by(count, it => "Guest {(it + 1).zero_pad(2)}") }

// Ann invited Bo and Cy, and fifteen guests joined, one a day from the first of February.
fn open_with_guests(invited_by: Str) -> BrowserTab {
  var rows = "Ann,2026-01-06,,yes\nBo,2026-01-13,Ann\nCy,2026-01-20,Ann\n"
  for before, guest in guests(15) {
    rows.add("{guest},2026-02-{(before + 1).zero_pad(2)},{invited_by}\n")
  }

  tab = open_still()
  start_with(tab, rows)
  tab
}

fn go_to_february(tab: BrowserTab, day: Int) {
  tab.type("Date", "{day + 2}")
  expect tab.texts(css(".tally .date")) == ["Feb {day}, 2026"]
}

fn opened(tab: BrowserTab) -> List<Text> { tab.texts(css("#story ol li")) }

// The page would take a quick press in the same place for half of a double one.
fn press(tab: BrowserTab, selector: Str) {
  tab.click(css(selector))
  let_it_draw()
}

test "everyone who melts can be read, and the list follows the date" {
  set_time_limit(120s)
  tab = open_with_guests("Bo")
  tab.click("Lift Bo")
  expect tab.texts(css(".aftermath p"))
    == ["15 members melt: {guests(11).join(", ")} and 4 others."]
  tab.click("4 others")
  expect opened(tab) == guests(15)
  go_to_february(tab, 13)
  expect opened(tab) == guests(13)
  go_to_february(tab, 12)
  expect tab.texts(css(".aftermath p"))
    == ["12 members melt: {guests(11).join(", ")} and Guest 12."]
  expect opened(tab).is_empty() and tab.count(css(".aftermath button")) == 0
}

test "a profile can show all whom someone invited, and all who would melt" {
  set_time_limit(120s)
  tab = open_with_guests("Bo")
  tab.click(css(".ranking .name", text: "Bo"))
  for part in [".profile dl", ".profile > :not(dl, header)"] {
    press(tab, "{part} [aria-expanded=false]")
    expect opened(tab) == guests(15)
    press(tab, "{part} [aria-expanded=true]")
    expect opened(tab).is_empty()
  }
}

test "everyone who's saved by another route can be read" {
  set_time_limit(120s)
  tab = open_with_guests("Bo; Cy")
  tab.click("Find Bo")
  tab.click("Lift Bo out")
  expect tab.texts(css(".aftermath p"))
    == ["Nobody melts.", "Saved by another route: {guests(11).join(", ")} and 4 others."]
  tab.click("4 others")
  expect opened(tab) == guests(15)
}

// These are in order of joining, which is the reverse of the alphabet's.
fn crowd(kind: Str, count: Size) -> List<Text> {
  List.filled_by(count, it => "{kind} {(count - it).zero_pad(3)}")
}

// The hosts invited Bo, who invited the guests and the spares. The spares have a longer way in too.
fn choir_round_bo(count: Size) -> Text {
  (hosts, spares) = (crowd("Host", count), crowd("Spare", count))
  var rows = "Bo,2300-01-01,{hosts.reversed().join("; ")}\n"
  rows.add("Cy,2301-01-01,{hosts[0]}\nDi,2302-01-01,Cy\n")
  for place, guest in crowd("Guest", count) {
    rows.add("{hosts[place]},{2000 + place}-01-01,,yes\n")
    rows.add("{guest},{2400 + place}-01-01,Bo\n")
    rows.add("{spares[place]},{2700 + place}-01-01,Bo; Di\n")
  }

  rows
}

// Opens each list in the panel that ends in a count, checks it against that, and closes it again.
fn read_cut_lists(tab: BrowserTab) -> List<List<Text>> {
  closed = tab.texts(css("#story"))
  var lists = List<List<Text>>()
  for part in ["dd:nth-of-type(2)", "dd:nth-of-type(3)", "p:nth-of-type(1)", "p:nth-of-type(2)"] {
    sentence =
      tab.texts(css("#story {part}")).first_where(it => it.contains(" others")) else continue
    press(tab, "#story {part} [aria-expanded=false]")
    names = opened(tab)
    expect sentence.contains("{names[..11].join(", ")} and {names.size - 11} others")
    press(tab, "#story [aria-expanded=true]")
    expect tab.texts(css("#story")) == closed
    lists.push(names)
  }

  expect closed[0].split_text(" others").list().size == lists.size + 1
  lists
}

test "each list that's cut opens to just the people whom it counts, in order of joining" {
  set_time_limit(180s)
  count = each(12, 13, 40)
  (hosts, invited, spares) = (crowd("Host", count), crowd("Guest", count), crowd("Spare", count))
  tab = open_still()
  start_with(tab, choir_round_bo(count))
  tab.click(css(".ranking .name", text: "Bo"))
  expect read_cut_lists(tab) == [hosts, invited + spares, invited].filter(it => it.size > 12)
  tab.click("Lift Bo out")
  expect read_cut_lists(tab) == [invited, spares].filter(it => it.size > 12)
}

test "twelve inviters are still in the order in which they were written" {
  set_time_limit(120s)
  tab = open_still()
  start_with(tab, choir_round_bo(12))
  tab.click(css(".ranking .name", text: "Bo"))
  written = crowd("Host", 12).reversed()
  expect tab.texts(css(".profile dd"))[1] == "{written[..11].join(", ")} and Host 012"
}
