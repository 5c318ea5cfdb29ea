// Who's taken for the founder of a list that marks none. rules/founder.tests tries the rule itself.
import json
import test_tabs { BrowserTab, css }
import ./rules/choirs { member, roster_of }
import ./visits { download, open_saved, open_still, open_with, ranking, start_with_file, tally }

with test_tabs

fn without_route(tab: BrowserTab) -> List<Text> {
  tab.click("Flagged (0)")
  tab.texts(css(".loose"))
}

const first_night = "Miriam,2026-01-06\nAlan,2026-01-06\nBo,2026-01-13,Miriam\nCy,2026-01-20,Bo"

test "someone who walked in on the first night isn't taken for the founder" {
  set_time_limit(120s)
  tab = open_with(first_night)
  expect tally(tab) == ["3 in the ball"] and ranking(tab) == ["Bo 1", "Miriam 2"]
  expect without_route(tab) == ["No route in: Alan."]
}

test "a marked founder is the only one, wherever they're listed" {
  set_time_limit(120s)
  tab = open_with(first_night.replace("Alan,2026-01-06", "Alan,2026-01-06,,yes"))
  expect tally(tab) == ["1 in the ball"]
  expect without_route(tab) == ["No route in: Miriam, Bo and Cy."]
}

test "the founder is still the founder in a downloaded file" {
  set_time_limit(120s)
  tab = open_with("Walt,2026-02-03\nZoe,2026-01-06\nAbe,2026-01-06\nBo,2026-01-13,Zoe")
  expect tally(tab) == ["2 in the ball"] and without_route(tab) == ["No route in: Abe and Walt."]

  start_with_file(tab, download(tab).body)
  tab.click("Replace")
  expect tally(tab) == ["2 in the ball"] and without_route(tab) == ["No route in: Abe and Walt."]
}

test "someone whose invitation is on a later row isn't taken for the founder" {
  set_time_limit(120s)
  tab = open_with("Tom,2026-01-06\nMiriam,2026-01-06\nAlan,2026-01-06\ntom,2026-01-06,Miriam")
  expect tally(tab) == ["2 in the ball"] and ranking(tab) == ["Miriam 1"]
  expect without_route(tab) == ["No route in: Alan."]
}

test "an invitation from a later joiner doesn't take the founder's crown away" {
  set_time_limit(120s)
  tab = open_with("Ann,2026-01-06,Bo\nBo,2026-01-20,Ann\nCy,2026-02-03,\nDi,2026-02-10,Bo")
  expect tally(tab) == ["3 in the ball"] and ranking(tab) == ["Bo 1", "Ann 2"]
  expect tab.texts(css("tbody tr:has(.badge.warning) .link")) == ["Ann"]
  expect tab.texts(css(".verdict .who")) == ["Bo"]
  tab.click("Flagged (1)")
  expect tab.texts(css(".flags li"))
    == ["Bo gets no credit for Ann. Ann joined on Jan 6, 2026, and Bo not until Jan 20, 2026."]
  expect tab.texts(css(".loose")) == ["No route in: Cy."]
}

test "nor does one from a stranger or from oneself, which is still flagged" {
  set_time_limit(120s)
  tab = open_with("Ann,2026-01-06,{each("The vicar", "Ann")}\nBo,2026-01-20,Ann")
  expect tally(tab) == ["2 in the ball"] and ranking(tab) == ["Ann 1"]
  expect tab.is_visible("Flagged (1)")
}

test "a flagged invitation doesn't lose anyone a tie on the first day" {
  set_time_limit(120s)
  (pair, ann, cy) = ("Bo,2026-01-06,Zed\nZed,2026-01-06,Cy", "Ann,2026-01-06,", "Cy,2026-02-03,Bo")
  (list, founder, count, loose) = each(
    ("{pair}\n{ann}\n{cy}", "Zed", 3, "Ann"),
    ("{ann}\n{pair}\n{cy}", "Ann", 1, "Bo, Zed and Cy"),
  )
  tab = open_with(list)
  expect tab.texts(css("tbody tr:has(.badge.warning) .link")) == [founder]
  expect tally(tab) == ["{count} in the ball"]
  tab.click("Flagged (1)")
  expect tab.texts(css(".loose")) == ["No route in: {loose}."]
}

test "a saved record keeps its founder, even one whom its list wouldn't give" {
  set_time_limit(120s)
  saved = roster_of([member("Miriam", 1), member("Alan", 1, is_founder: true)])
  tab = open_saved(json.encode(saved))
  expect without_route(tab) == ["No route in: Miriam."]
}

test "the dialog says who'll be the founder, and its example marks one" {
  set_time_limit(120s)
  tab = open_still()
  tab.click("Use your own choir")
  expect tab.has_text(
    css("dialog"),
    "The founder is the earliest joiner with no invitation that carries credit",
  )
  example = tab.texts(css("dialog code"))[0]
  tab.type("Its members", "Walt,2020-01-01\n{example}")
  tab.click("Start")
  expect without_route(tab) == ["No route in: Walt."]
}
