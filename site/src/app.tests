// The sample, as a first visit finds it. The helpers for all the page tests are in visits.tests.
import test_tabs { css, open_tab, wait }
import ./visits { key_of, open_still }

with test_tabs

test "the ball rolls by itself to the last date, and can be rolled again" {
  set_time_limit(120s)
  tab = open_tab("/")
  tab.resize(390, 800)
  tab.set_frame_rate(4)
  expect tab.texts(css(".tally p")) == ["Sep 12, 2023", "1 in the ball"]
  wait(26s)
  expect tab.texts(css(".tally p")) == ["Dec 1, 2026", "54 in the ball"]
  tab.click("Replay")
  expect tab.is_visible("Sep 12, 2023") and tab.is_visible("Pause")
}

test "picking a date stops the ball there" {
  set_time_limit(120s)
  tab = open_tab("/")
  tab.set_frame_rate(4)
  tab.type("Date", "1")
  wait(2s)
  expect tab.texts(css(".tally p")) == ["Sep 19, 2023", "3 in the ball"]
}

test "each date says who joined, and credits only the invitations that count" {
  set_time_limit(120s)
  tab = open_tab("/")
  for (stop, news) in [
    ("0", "Miriam gets the ball rolling."),
    ("1", "Priya and Theo join."),
    ("5", "Sam joins, invited by Priya and Marcus."),
    ("28", "Walt turns up, with no route from a founder."),
    ("30", "Nell joins, invited by Bea."),
  ] {
    tab.type("Date", stop)
    expect tab.texts(css(".news")) == [news]
  }
}

test "someone with two inviters is counted under one route" {
  set_time_limit(120s)
  tab = open_tab("/")
  tab.type("Date", "5")
  expect key_of(tab) == ["via Priya 2", "via Theo 2", "via Marcus 1", "via Dot 1"]
}

test "the nesting puts Tomás under Ines, where his two routes meet" {
  set_time_limit(120s)
  tab = open_still()
  tab.click("Nesting")
  tab.click(css("[role=treeitem]", showing: "Dot"))
  tab.click(css("[role=treeitem]", showing: "Ines"))
  expect tab.texts(css("[role=treeitem][aria-level='4']")) == ["Ravi +3", "Tomás +3", "Noor +2"]
  expect tab.is_visible("Lift Ines out")
}

test "the page fits a phone, and a lift from the list brings the picture into view" {
  set_time_limit(120s)
  tab = open_still()
  tab.resize(360, 740)
  tab.click("Lift Miriam")
  wait(1s)
  expect not tab.overflows_horizontally(css("html"))
  expect not tab.bounding_box("Edit Milo").overlaps(tab.bounding_box("Delete Milo"))
  expect tab.bounding_box(css("canvas")).y > -1.0
}

test "nothing that a visitor does at random breaks the page" {
  set_time_limit(120s)
  tab = open_tab("/")
  tab.set_frame_rate(2)
  tab.run_random_steps(80)
}
