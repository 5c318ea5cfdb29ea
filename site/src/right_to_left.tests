// Names in scripts that run from right to left.
import test_tabs { BrowserTab, css }
import ./visits { open_still, start_with }

with test_tabs

// A list in which each member invited the next.
fn chain_of(names: [Text]) -> Text {
  List
    .filled_by(names.size, it => {
      "{names[it]},2026-01-{(6 + 7 * it).zero_pad(2)},{if it == 0 { "" } else { names[it - 1] }}"
    })
    .join("\n")
}

// The page's text is in the right order either way, so this goes by where each name is.
fn expect_route(tab: BrowserTab, names: [Text]) {
  tab.click(css("tbody tr:first-child .link"))
  expect tab.texts(css(".profile dd")).last() == names.join(" → ")
  boxes = tab.bounding_boxes(css(".profile dd:last-child > *"))
  expect boxes.size == names.size
  for next in 1..boxes.size {
    (inviter, invited) = (boxes[next - 1], boxes[next])
    expect invited.x > inviter.x + inviter.width or invited.y >= inviter.y + inviter.height
  }
}

test "a route runs from left to right in Arabic or Hebrew, and the download has no mark added" {
  set_time_limit(120s)
  names: List<Text> = each(["Ann", "ليلى", "عمر", "Di"], ["שרה", "דוד", "רות"])
  tab = open_still()
  start_with(tab, chain_of(names))
  expect_route(tab, names)

  tab.click("More")
  tab.click("Download as CSV")
  rows = tab.downloads()[0].text().lines()[1..].map(it => it.split(',').list()[..3].join(","))
  expect rows.join("\n") == chain_of(names)
}
