// Pointing at faces in the picture, picking them and dragging them.
import test_tabs { BrowserTab, TestColor, css }
import ./layout/geometry { Point }
import ./visits {
  carry, color_at, let_it_draw, open_sliced, open_still, point, seat_of, stakes, tally,
}

with test_tabs

const sky = Point { x: 60.0, y: 300.0 }

test "picking someone shows their route, and leaves out an invitation that's late" {
  set_time_limit(120s)
  tab = open_sliced()
  carry(tab, seat_of(tab, "Nell"), seat_of(tab, "Nell"))
  tab.pointer_up()
  expect tab.texts(css(".profile dd"))
    == ["Apr 1, 2025", "Bea", "nobody", "0", "Miriam → Theo → Lena → Bea → Nell"]
  tab.click("Lift Nell out")
  expect tally(tab) == ["53 in the ball", "0 melted"] and tab.is_visible("Nobody melts.")
}

// Which of three members has a ring. Alba depends on Ravi and Ines, and Tomás only on Ines.
fn ringed(tab: BrowserTab) -> List<Str> {
  ring = TestColor { r: 31, g: 86, b: 196, a: 255 }
  ["Alba", "Tomás", "Ines"].filter(it => color_at(tab, seat_of(tab, it).moved(13.0, -4.0)) == ring)
}

test "those who'd melt are named and ringed, and someone with another route isn't" {
  set_time_limit(120s)
  tab = open_sliced()
  tab.click(css(".ranking .name", text: "Ravi"))
  let_it_draw()
  expect stakes(tab) == ["Carla, Faye and Alba would melt without Ravi."]
  expect ringed(tab) == ["Alba"]
}

test "pointing at someone rings those who'd melt, until the pointer moves off" {
  set_time_limit(120s)
  tab = open_sliced()
  point(tab, seat_of(tab, "Ines"))
  let_it_draw()
  expect ringed(tab) == ["Alba", "Tomás"]
  point(tab, sky)
  let_it_draw()
  expect ringed(tab) == []
}

test "dragging someone out lifts them, and dragging them in puts them back" {
  set_time_limit(120s)
  tab = open_sliced()
  carry(tab, seat_of(tab, "Dot"), sky)
  tab.pointer_up()
  expect tally(tab) == ["41 in the ball", "12 melted"]
  let_it_draw()
  aloft = Point { x: tab.bounding_box(css("canvas")).width * 0.92, y: 160.0 }
  carry(tab, aloft, seat_of(tab, "Miriam"))
  tab.pointer_up()
  expect tally(tab) == ["54 in the ball"]
}

test "a drag that ends in the ball, or is escaped, lifts nobody" {
  set_time_limit(120s)
  tab = open_sliced()
  carry(tab, seat_of(tab, "Dot"), seat_of(tab, "Wen"))
  tab.pointer_up()
  carry(tab, seat_of(tab, "Theo"), sky)
  tab.press("escape")
  point(tab, sky.moved(9.0, 9.0))
  tab.pointer_up()
  expect tally(tab) == ["54 in the ball"]
}

test "a finger can drag someone out, unless its touch is canceled" {
  set_time_limit(120s)
  tab = open_sliced()
  dot = seat_of(tab, "Dot")
  for is_canceled in [true, false] {
    tab.finger_down(css("canvas"), dot.x, dot.y)
    tab.finger_move(css("canvas"), dot.x, dot.y + 280.0)
    if is_canceled { tab.cancel_touch() } else { tab.finger_up() }
    let_it_draw()
    expect tab.is_visible("Without Dot") == not is_canceled
  }
}

test "people can be picked and dragged while the picture is zoomed" {
  set_time_limit(120s)
  tab = open_sliced()
  tab.click("Zoom in")
  let_it_draw()
  box = tab.bounding_box(css("canvas"))
  theo = Point { x: box.width / 2.0, y: box.height / 2.0 }.toward(seat_of(tab, "Theo"), 2.0)

  // The ball now covers what was sky, so he's dropped back into it.
  carry(tab, theo, sky)
  tab.pointer_up()
  let_it_draw()
  carry(tab, theo, theo)
  tab.pointer_up()
  tab.click("Lift Theo out")
  expect tab.is_disabled("Zoom out")
}

test "a profile follows the date, and shows the route that's left after a lift" {
  set_time_limit(120s)
  tab = open_still()
  tab.click("Lift Marcus")
  tab.click(css(".ranking .name", text: "Hugo"))
  expect tab.texts(css(".profile dd")).last() == "Miriam → Kofi → Hugo"
  tab.type("Date", "10")
  tab.click(css(".ranking .name", text: "Ines"))
  expect tab.texts(css(".profile dd"))[2] == "Ravi"
  expect stakes(tab) == ["Ravi would melt without Ines."]
}
