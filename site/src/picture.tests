// These read colors back from the canvas.
import test_tabs { BrowserTab, TestColor, css }
import ./layout/geometry { Circle, Point }
import ./layout/layers { head_radius, layers_of }
import ./layout/lumps { lumps_of }
import ./layout/places { spot_in_puddle }
import ./layout/stage { Stage }
import ./layout/threads { Thread, threads_of }
import ./rules/choirs { with_leavers }
import ./rules/network { Network }
import ./rules/sample
import ./rules/sheet
import ./rules/snowball { Snowball, everyone }
import ./visits {
  Day, color_at, go_to, let_it_draw, open_stage, open_still, open_with, seat_of, set_leaving_date,
}

with test_tabs

fn hat(tab: BrowserTab, name: Str) -> TestColor {
  color_at(tab, seat_of(tab, name).moved(0.0, -6.0))
}

fn has_thread(tab: BrowserTab, inviter: Str, invited: Str) -> Bool {
  (from, to) = (seat_of(tab, inviter), seat_of(tab, invited))
  color = color_at(tab, Thread { inviter: 0, invited: 1, kind: :route }.point_along(from, to, 0.5))
  color.r + color.g + color.b < 450
}

test "members wear the color of their route back to the founder" {
  set_time_limit(120s)
  tab = open_still()
  tab.click("Slice")
  let_it_draw()
  heads = ["Priya", "Theo", "Marcus", "Dot", "Kofi", "Wen"].map(it => hat(tab, it))
  expect Set.of(heads).size == 6
  expect ["Quinn", "Nell", "Omar", "Maya", "Nico", "Sol"].map(it => hat(tab, it)) == heads
}

test "the slice has a thread where there was an invitation" {
  set_time_limit(120s)
  tab = open_still()
  tab.click("Slice")
  let_it_draw()
  expect has_thread(tab, "Miriam", "Kofi") and has_thread(tab, "Noor", "Idris")
  expect not has_thread(tab, "Quinn", "Sol")
}

test "those who melt leave bare snow and a drop, and those who are saved change color" {
  set_time_limit(120s)
  tab = open_still()
  tab.click("Lift Marcus")
  let_it_draw()
  expect color_at(tab, seat_of(tab, "Felix")) == TestColor { r: 248, g: 250, b: 255, a: 255 }
  drop = spot_in_puddle(open_stage(tab), 0, 1).moved(0.0, -5.0)
  expect color_at(tab, drop) == TestColor { r: 228, g: 245, b: 255, a: 255 }
  expect hat(tab, "Jonas") == hat(tab, "Kofi") and hat(tab, "Remy") == hat(tab, "Priya")
}

test "a late invitation is drawn in red, even to someone who never stuck" {
  set_time_limit(120s)
  tab = open_still()
  tab.click("Slice")
  let_it_draw()
  shown = open_stage(tab)
  (lucy, ivo) = (seat_of(tab, "Lucy"), shown.ground_at(shown.width * 0.95).moved(0.0, -30.0))
  ball = Snowball(Network(sample.choir()).people, [])
  thread = threads_of(ball, layers_of(ball))
      .first_where(it => ball.people[it.invited].name == "Ivo")
    else panic("Lucy invited Ivo")

  // The line is dashed, so this looks along a short stretch of it.
  seen =
    List.filled_by(8, it => color_at(tab, thread.point_along(lucy, ivo, 0.5 + 0.004 * F64(it))))
  expect seen.any(it => it.r > 180 and it.g < 70)
}

test "the lumps are drawn one inside another, each a shade deeper" {
  set_time_limit(120s)
  tab = open_still()
  tab.click("Lumps")
  let_it_draw()
  choir = Network(sample.choir())
  cells = lumps_of(Snowball(choir.people, []), choir.people.size).cells
  blues = ["Dot", "Ines", "Ravi", "Carla"].map(name => {
    head = cells[choir.find(name) else panic("they're in the sample")].head()
    color_at(tab, open_stage(tab).place(head.center.moved(head.radius * 1.4, 0.0))).b
  })

  // Their branch is amber, which deepens by losing blue.
  expect 230 > blues[0] > blues[1] > blues[2] > blues[3]
}

test "an earlier slice has layers in their members' colors, and nothing of those yet to join" {
  set_time_limit(120s)
  tab = open_still()
  tab.type("Date", "53")
  tab.click("Slice")
  let_it_draw()

  // Only Milo, whom Rosa invited, is still to come.
  layers = layers_of(Snowball(Network(sample.choir()).people, []))
  whole = open_stage(tab)
  sunk = Stage { ..whole, reach: layers[55].reach }.ball().center.minus(whole.ball().center)
  expect color_at(tab, seat_of(tab, "Milo").plus(sunk))
    == TestColor { r: 248, g: 250, b: 255, a: 255 }

  // A thread to him would end where he waits, unseen, on the hill.
  waiting = Stage { ..whole, reach: layers[55].reach, travel: 53.0 }.stop_at(54).moved(0.0, -30.0)
  expect color_at(tab, waiting).g > 120

  blue = color_at(tab, seat_of(tab, "Kofi").plus(sunk).moved(-16.0, 0.0))
  amber = color_at(tab, seat_of(tab, "Dot").plus(sunk).moved(16.0, 0.0))
  expect blue.b > blue.r + 40 and amber.r > amber.b + 40
}

const ink = TestColor { r: 29, g: 36, b: 71, a: 255 }

// This looks at a cheek, which is white on anyone who's still singing.
fn is_dark(tab: BrowserTab, head: Point, radius: F64) -> Bool {
  color = color_at(tab, head.moved(radius * 0.55, radius * 0.5))
  color.r + color.g + color.b < 350
}

test "leavers have a dark square for a face in each view, from their leaving date on" {
  set_time_limit(120s)
  tab = open_with(with_leavers)
  ball = Snowball(Network(sheet.read(with_leavers, "")).people, [])
  layers = layers_of(ball)
  for (day, joined, leavers) in [
    (Day.feb_3, 7, ""),
    (Day.feb_10, 7, "Cy"),
    (Day.mar_10, 8, "Cy Di Ed"),
  ] {
    go_to(tab, day)
    lumps = lumps_of(ball, joined)
    for view_name in ["Slice", "Lumps"] {
      tab.click(view_name)
      let_it_draw()
      is_lumpy = view_name == "Lumps"
      stage = Stage {
        ..open_stage(tab),
        reach: if is_lumpy { lumps.reach } else { layers[joined - 1].reach },
      }

      dark = everyone(joined).filter(person => {
        head = if is_lumpy {
          lumps.cells[person].head()
        } else {
          Circle { center: layers[person].middle, radius: head_radius(8) }
        }

        is_dark(tab, stage.place(head.center), head.radius * stage.scale())
      })

      expect dark.map(it => ball.people[it].name).join(" ") == leavers
      expect tab.has_text(css(".guide"), "has a dark square in place of a face")
    }
  }
}

test "a leaver keeps their color and their crown, and melts into a dark drop" {
  set_time_limit(120s)
  tab = open_with(with_leavers)
  set_leaving_date(tab, "Ann", "2026-03-10")
  tab.click("Slice")
  let_it_draw()
  choir = sheet.read(with_leavers, "")
  hats = ["Ann", "Cy", "Gil", "Bo", "Di"].map(
    it => color_at(tab, seat_of(tab, it, among: choir).moved(0.0, -14.0))
  )
  expect hats[0] == TestColor { r: 247, g: 185, b: 40, a: 255 }
  expect hats[1] == hats[2] and hats[3] == hats[4] and hats[1] != hats[3]
  expect color_at(tab, seat_of(tab, "Ann", among: choir).moved(0.0, 5.0)) == ink

  // The drops are Di, Ed and Flo.
  tab.click("Lift Bo")
  let_it_draw()
  expect [0, 1, 2].map(it => color_at(tab, spot_in_puddle(open_stage(tab), it, 3).moved(0.0, -5.0)))
    == [ink, ink, TestColor { r: 228, g: 245, b: 255, a: 255 }]
}
