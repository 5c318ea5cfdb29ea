// How the tally and the lists show those who have left, whatever is being counted. What goes by
// that choice is in counting.tests.
import test_tabs { BrowserTab, css }
import ./rules/choirs { with_leavers }
import ./visits { go_to, let_it_draw, open_with, set_leaving_date, tally }

with test_tabs

fn marked_in_ranking(tab: BrowserTab) -> List<Text> {
  tab.texts(css(".ranking li:has(.left) .name"))
}

test "the tally and the marks go by the date shown, and never by today's" {
  set_time_limit(120s)
  tab = open_with(with_leavers)
  expect tally(tab) == ["8 in the ball", "5 still singing"] and tab.is_visible("Flagged (0)")
  go_to(tab, :feb_3)
  expect tally(tab) == ["7 in the ball", "7 still singing"] and marked_in_ranking(tab) == []
  go_to(tab, :feb_10)
  expect tally(tab) == ["7 in the ball", "6 still singing"] and marked_in_ranking(tab) == ["Cy"]
  go_to(tab, :mar_3)
  expect tally(tab) == ["7 in the ball", "5 still singing"]
  expect marked_in_ranking(tab) == ["Cy", "Di"]

  go_to(tab, :mar_10)
  set_leaving_date(tab, "Bo", "9999-12-31")
  expect tally(tab) == ["8 in the ball", "4 still singing"]
  go_to(tab, :mar_10)
  expect tally(tab) == ["8 in the ball", "5 still singing"]
}

test "inviters, the invited and those with no route are all listed, with leavers marked" {
  set_time_limit(120s)
  tab = open_with("{with_leavers}\nWalt,2026-01-13,,,2026-03-03\nGus,2026-01-20,Walt")
  tab.click("Find Di")
  expect tab.texts(css(".profile dd"))[..4] == ["Jan 20, 2026", "Mar 3, 2026", "Bo", "Flo"]
  tab.click("Find Hal")
  expect tab.texts(css(".profile dd"))[1] == "Cy (left)"
  tab.click("Find Bo")
  expect tab.texts(css(".profile dd"))[2] == "Di (left) and Ed (left)"
  tab.click("Flagged (0)")
  expect tab.texts(css(".loose")) == ["No route in: Walt (left) and Gus."]

  go_to(tab, :feb_10)
  expect tab.texts(css(".profile dd"))[2] == "Di and Ed"
  expect tab.texts(css(".loose")) == ["No route in: Walt and Gus."]
  tab.click("Find Di")
  expect tab.texts(css(".profile dt"))[1] == "Leaves"
}

test "on a phone, the taller tally keeps clear of the zoom buttons and the most missed" {
  set_time_limit(120s)
  tab = open_with(with_leavers)
  tab.click("Lift Cy")
  tab.click("Roll")
  for width in [320, 390, 599, 600] {
    tab.resize(width, 740)
    let_it_draw()
    box = tab.bounding_box(css(".tally"))
    for other in [".zoom", ".verdict"] { expect not box.overlaps(tab.bounding_box(css(other))) }
    expect not tab.overflows_horizontally(css("html"))
  }
}

test "a leaver's mark takes no room from a long name in the ranking" {
  set_time_limit(120s)
  name = "Alexandra Featherstonehaugh"
  tab = open_with("{with_leavers}\n{name},2026-01-13,Ann,,2026-03-10\nIda,2026-01-20,{name}")
  tab.resize(320, 740)
  let_it_draw()
  button = css(".ranking .name", text: name)
  when_marked = tab.bounding_box(button).width
  expect marked_in_ranking(tab).has(name) and not tab.overflows_horizontally(css(".ranking"))
  go_to(tab, :mar_3)
  expect not marked_in_ranking(tab).has(name) and tab.bounding_box(button).width == when_marked
}
