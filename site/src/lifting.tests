// Who'd be most missed, and what a lift does to the ball.
import test_tabs { css, wait }
import ./visits { aftermath, open_still, open_with, ranking, tally }

with test_tabs

test "the most missed member isn't the one who invited the most" {
  set_time_limit(120s)
  tab = open_still()
  expect ranking(tab)[..6] == ["Dot 12", "Ines 11", "Priya 5", "Kofi 5", "Wen 5", "Theo 4"]
  expect ranking(tab).last() == "Miriam 53"
  marcus = ranking(tab).find("Marcus 1") else panic("only Felix depends on Marcus")
  invited = tab.texts(css(".ranking small"))
  expect invited[0] == "invited 1" and invited[marcus] == "invited 9"
}

test "the ranking follows the date" {
  set_time_limit(120s)
  tab = open_still()
  tab.type("Date", "10")
  expect ranking(tab) == ["Dot 2", "Priya 1", "Theo 1", "Ines 1", "Miriam 11"]
  bars = tab.bounding_boxes(css(".ranking .bar"))
  expect (bars[0].width / bars[1].width).is_near(2.0, 0.01)
}

test "lifting someone melts their followers, and the rest settle into lumps" {
  set_time_limit(120s)
  tab = open_still()
  tab.click("Lift Kofi")
  expect tally(tab) == ["48 in the ball", "5 melted"]
  expect aftermath(tab) == ["5 members melt: Abena, Kwame, Esme, Hana and Nico."]
  wait(4s)
  expect tab.attribute("Lumps", "aria-pressed") == "true"

  // Hugo, Jonas, Zara and Felix now have only Marcus.
  expect ranking(tab).has("Marcus 4")
  tab.click("Put Kofi back")
  expect tally(tab) == ["54 in the ball"]
}

test "two people together can cost more than each does alone" {
  set_time_limit(120s)
  tab = open_still()
  tab.click("Lift Marcus")
  expect aftermath(tab) == [
    "1 member melts: Felix.",
    "Saved by another route: Omar, Hugo, Pia, Rosa, Jonas, Levi, Zara, Remy and Milo.",
  ]
  tab.click("Lift Priya")
  expect tally(tab) == ["41 in the ball", "11 melted"]
  tab.click("Put Marcus back")
  expect tally(tab) == ["48 in the ball", "5 melted"]
}

test "without the founder there's no ball" {
  set_time_limit(120s)
  tab = open_still()
  tab.click("Lift Dot")
  tab.click("Lift Miriam")
  wait(3s)
  expect tally(tab) == ["0 in the ball", "52 melted"] and ranking(tab).is_empty()
  tab.click("Put everyone back")
  expect tally(tab) == ["54 in the ball"]
}

test "a view that's picked during the melting is kept" {
  set_time_limit(120s)
  tab = open_still()
  tab.click("Slice it open")
  tab.click("What if Dot had never come?")
  tab.click("Roll")
  wait(4s)
  expect tab.attribute("Roll", "aria-pressed") == "true"
}

test "the roll ends by naming the most missed, and all who tie for that" {
  set_time_limit(120s)
  tab = open_still()
  expect tab.texts(css(".verdict p"))[1..] == ["Dot", "12 members have no other way in"]
  tab.double_click("Lift Dot")
  tab.click("Roll")
  expect tab.texts(css(".verdict p"))[1..]
    == ["Priya, Kofi and Wen", "5 members have no other way in, for each"]
}

test "a replay without someone doesn't gather those who melted" {
  set_time_limit(120s)
  tab = open_still()
  tab.click("Lift Yuki")
  tab.click("Roll")
  tab.type("Date", "25")
  expect tab.texts(css(".news")) == ["The ball rolls past Ada and Ben."]
  expect tally(tab) == ["25 in the ball", "2 melted"]
  tab.type("Date", "24")
  expect tally(tab) == ["25 in the ball", "0 melted"]
}

test "two founders are ranked apart, and neither melts without the other" {
  set_time_limit(120s)
  tab = open_with(
    "Ann,2026-01-06,,yes\nBo,2026-01-07,Ann,yes\nCy,2026-01-08,Bo\nDi,2026-01-09,Cy\nEd,2026-01-09,Ann"
  )
  expect ranking(tab) == ["Cy 1", "Bo 2", "Ann 1"] and tab.texts(css(".verdict .who")) == ["Cy"]
  tab.click("Lift Ann")
  expect aftermath(tab) == ["1 member melts: Ed."]
}
