// The largest choir in any test.
import test_tabs { wait }
import ./visits { open_still, ranking, start_with, tally }

with test_tabs

// Member n was invited by member n / 2, and two people join each month.
fn large_list(size: Size) -> Text {
  List
    .filled_by(size, i => {
      inviter = if i == 0 { "" } else { "Singer {(i + 1) / 2}" }
      "Singer {i + 1},{2000 + i / 24}-{(1 + i % 24 / 2).zero_pad(2)}-01,{inviter}"
    })
    .join("\n")
}

test "a choir of 511 can be sliced, melted and rearranged" {
  set_time_limit(180s)
  tab = open_still()
  tab.set_frame_rate(1)
  start_with(tab, large_list(511))
  tab.click("Lift Singer 2")
  wait(5s)
  expect tally(tab) == ["256 in the ball", "254 melted"]
  expect ranking(tab)[..3] == ["Singer 3 254", "Singer 6 126", "Singer 7 126"]
}
