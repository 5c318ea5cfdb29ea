// These read colors back from the canvas.
import test_tabs { BrowserTab, TestColor }
import ./layout/geometry { Point }
import ./layout/layers { layers_of }
import ./layout/lumps { lumps_of }
import ./layout/places { spot_in_puddle }
import ./layout/stage { Stage }
import ./layout/threads { Thread, threads_of }
import ./rules/network { Network }
import ./rules/sample
import ./rules/snowball { Snowball }
import ./visits { color_at, let_it_draw, open_stage, open_still, seat_of }

with test_tabs

fn hat(tab: BrowserTab, name: Str) -> TestColor {
  color_at(tab, seat_of(tab, name).moved(0.0, -6.0))
}

fn has_thread(tab: BrowserTab, inviter: Str, invited: Str) -> Bool {
  (from, to) = (seat_of(tab, inviter), seat_of(tab, invited))
  color = color_at(tab, Thread { inviter: 0, invited: 1, kind: :route }.point_along(from, to, 0.5))
  color.r + color.g + color.b < 450
}

test "members wear the color of their route back to the founder" {
  set_time_limit(120s)
  tab = open_still()
  tab.click("Slice")
  let_it_draw()
  heads = ["Priya", "Theo", "Marcus", "Dot", "Kofi", "Wen"].map(it => hat(tab, it))
  expect Set.of(heads).size == 6
  expect ["Quinn", "Nell", "Omar", "Maya", "Nico", "Sol"].map(it => hat(tab, it)) == heads
}

test "the slice has a thread where there was an invitation" {
  set_time_limit(120s)
  tab = open_still()
  tab.click("Slice")
  let_it_draw()
  expect has_thread(tab, "Miriam", "Kofi") and has_thread(tab, "Noor", "Idris")
  expect not has_thread(tab, "Quinn", "Sol")
}

test "those who melt leave bare snow and a drop, and those who are saved change color" {
  set_time_limit(120s)
  tab = open_still()
  tab.click("Lift Marcus")
  let_it_draw()
  expect color_at(tab, seat_of(tab, "Felix")) == TestColor { r: 248, g: 250, b: 255, a: 255 }
  drop = spot_in_puddle(open_stage(tab), 0, 1).moved(0.0, -5.0)
  expect color_at(tab, drop) == TestColor { r: 228, g: 245, b: 255, a: 255 }
  expect hat(tab, "Jonas") == hat(tab, "Kofi") and hat(tab, "Remy") == hat(tab, "Priya")
}

test "a late invitation is drawn in red, even to someone who never stuck" {
  set_time_limit(120s)
  tab = open_still()
  tab.click("Slice")
  let_it_draw()
  shown = open_stage(tab)
  (lucy, ivo) = (seat_of(tab, "Lucy"), shown.ground_at(shown.width * 0.95).moved(0.0, -30.0))
  ball = Snowball(Network(sample.choir()).people, [])
  thread = threads_of(ball, layers_of(ball))
      .first_where(it => ball.people[it.invited].name == "Ivo")
    else panic("Lucy invited Ivo")

  // The line is dashed, so this looks along a short stretch of it.
  seen =
    List.filled_by(8, it => color_at(tab, thread.point_along(lucy, ivo, 0.5 + 0.004 * F64(it))))
  expect seen.any(it => it.r > 180 and it.g < 70)
}

test "the lumps are drawn one inside another, each a shade deeper" {
  set_time_limit(120s)
  tab = open_still()
  tab.click("Lumps")
  let_it_draw()
  choir = Network(sample.choir())
  cells = lumps_of(Snowball(choir.people, []), choir.people.size).cells
  blues = ["Dot", "Ines", "Ravi", "Carla"].map(name => {
    head = cells[choir.find(name) else panic("they're in the sample")].head()
    color_at(tab, open_stage(tab).place(head.center.moved(head.radius * 1.4, 0.0))).b
  })

  // Their branch is amber, which deepens by losing blue.
  expect 230 > blues[0] > blues[1] > blues[2] > blues[3]
}

test "an earlier slice has layers in their members' colors, and nothing of those yet to join" {
  set_time_limit(120s)
  tab = open_still()
  tab.type("Date", "53")
  tab.click("Slice")
  let_it_draw()

  // Only Milo, whom Rosa invited, is still to come.
  layers = layers_of(Snowball(Network(sample.choir()).people, []))
  whole = open_stage(tab)
  sunk = Stage { ..whole, reach: layers[55].reach }.ball().center.minus(whole.ball().center)
  expect color_at(tab, seat_of(tab, "Milo").plus(sunk))
    == TestColor { r: 248, g: 250, b: 255, a: 255 }

  // A thread to him would end where he waits, unseen, on the hill.
  waiting = Stage { ..whole, reach: layers[55].reach, travel: 53.0 }.stop_at(54).moved(0.0, -30.0)
  expect color_at(tab, waiting).g > 120

  blue = color_at(tab, seat_of(tab, "Kofi").plus(sunk).moved(-16.0, 0.0))
  amber = color_at(tab, seat_of(tab, "Dot").plus(sunk).moved(16.0, 0.0))
  expect blue.b > blue.r + 40 and amber.r > amber.b + 40
}
