import test_tabs { BrowserTab, css }
import ./rules/choirs { with_leavers }
import ./visits {
  aftermath, go_to, let_it_draw, open_with, ranking, set_leaving_date, stakes, tally,
}

with test_tabs

fn marked_in_ranking(tab: BrowserTab) -> List<Text> {
  tab.texts(css(".ranking li:has(.left) .name"))
}

test "the tally and the marks go by the date shown, and never by today's" {
  set_time_limit(120s)
  tab = open_with(with_leavers)
  expect tally(tab) == ["8 in the ball", "5 still singing"] and tab.is_visible("Flagged (0)")
  go_to(tab, :feb_3)
  expect tally(tab) == ["7 in the ball", "7 still singing"] and marked_in_ranking(tab) == []
  go_to(tab, :feb_10)
  expect tally(tab) == ["7 in the ball", "6 still singing"] and marked_in_ranking(tab) == ["Cy"]
  go_to(tab, :mar_3)
  expect tally(tab) == ["7 in the ball", "5 still singing"]
  expect marked_in_ranking(tab) == ["Cy", "Di"]

  go_to(tab, :mar_10)
  set_leaving_date(tab, "Bo", "9999-12-31")
  expect tally(tab) == ["8 in the ball", "4 still singing"]
  go_to(tab, :mar_10)
  expect tally(tab) == ["8 in the ball", "5 still singing"]
}

test "inviters, the invited and those with no route are all listed, with leavers marked" {
  set_time_limit(120s)
  tab = open_with("{with_leavers}\nWalt,2026-01-13,,,2026-03-03\nGus,2026-01-20,Walt")
  tab.click("Find Di")
  expect tab.texts(css(".profile dd"))[..4] == ["Jan 20, 2026", "Mar 3, 2026", "Bo", "Flo"]
  tab.click("Find Hal")
  expect tab.texts(css(".profile dd"))[1] == "Cy (left)"
  tab.click("Find Bo")
  expect tab.texts(css(".profile dd"))[2] == "Di (left) and Ed (left)"
  tab.click("Flagged (0)")
  expect tab.texts(css(".loose")) == ["No route in: Walt (left) and Gus."]

  go_to(tab, :feb_10)
  expect tab.texts(css(".profile dd"))[2] == "Di and Ed"
  expect tab.texts(css(".loose")) == ["No route in: Walt and Gus."]
  tab.click("Find Di")
  expect tab.texts(css(".profile dt"))[1] == "Leaves"
}

test "on a phone, the taller tally keeps clear of the zoom buttons and the most missed" {
  set_time_limit(120s)
  tab = open_with(with_leavers)
  tab.click("Lift Cy")
  tab.click("Roll")
  for width in [320, 390, 599, 600] {
    tab.resize(width, 740)
    let_it_draw()
    box = tab.bounding_box(css(".tally"))
    for other in [".zoom", ".verdict"] { expect not box.overlaps(tab.bounding_box(css(other))) }
    expect not tab.overflows_horizontally(css("html"))
  }
}

test "the list of who melts names those still singing, and counts the rest" {
  set_time_limit(120s)
  tab = open_with("{with_leavers}\nIda,2026-03-10,Ed; Gil,,")
  tab.click("Find Bo")
  expect stakes(tab) == ["Flo would melt without Bo.", "2 more have left."]
  tab.click("Lift Bo out")
  figures: List<Text> = ["5 in the ball", "4 still singing", "3 melted", "1 still singing"]
  expect tally(tab) == figures
  expect aftermath(tab)
    == ["1 who's still singing melts: Flo.", "2 more have left.", "Saved by another route: Ida."]

  tab.click("Everyone")
  expect tally(tab) == figures and tab.is_visible("Without Bo")
  expect aftermath(tab)
    == ["3 members melt: Di (left), Ed (left) and Flo.", "Saved by another route: Ida."]
}

test "so does the list of who's saved, even if they've all left" {
  set_time_limit(120s)
  tab = open_with(
    "{with_leavers}\nIda,2026-02-03,Ed; Gil,,2026-03-10\nJo,2026-02-03,Ida,,2026-03-03"
  )
  tab.click("Lift Bo")
  expect aftermath(tab)[2..]
    == ["Saved by another route: nobody who's still singing, but 2 who have left."]
  go_to(tab, :mar_3)
  expect aftermath(tab)[2..] == ["Saved by another route: Ida.", "1 more has left."]
  tab.click("Everyone")
  expect aftermath(tab)[1..] == ["Saved by another route: Ida and Jo (left)."]
}

test "the page never says that nobody melts when a leaver does" {
  set_time_limit(120s)
  tab = open_with(with_leavers)
  set_leaving_date(tab, "Flo", "2026-01-27")
  tab.click("Find Hal")
  expect stakes(tab) == ["Nobody would melt without Hal."]
  tab.click("Find Bo")
  expect stakes(tab)
    == ["Nobody who's still singing would melt without Bo, but 3 who have left would."]
  tab.click("Lift Bo out")
  expect aftermath(tab) == ["Nobody who's still singing melts, but 3 who have left do."]
  expect tally(tab)[2..] == ["3 melted", "0 still singing"]

  let_it_draw()
  tab.click("Put Bo back")
  tab.click("Undo")
  expect tally(tab) == ["8 in the ball", "5 still singing"]
  expect ranking(tab) == ["Cy 2", "Bo 1", "Di 1", "Ann 4"]
}

test "a leaver's mark takes no room from a long name in the ranking" {
  set_time_limit(120s)
  name = "Alexandra Featherstonehaugh"
  tab = open_with("{with_leavers}\n{name},2026-01-13,Ann,,2026-03-10\nIda,2026-01-20,{name}")
  tab.resize(320, 740)
  let_it_draw()
  button = css(".ranking .name", text: name)
  when_marked = tab.bounding_box(button).width
  expect marked_in_ranking(tab).has(name) and not tab.overflows_horizontally(css(".ranking"))
  go_to(tab, :mar_3)
  expect not marked_in_ranking(tab).has(name) and tab.bounding_box(button).width == when_marked
}
