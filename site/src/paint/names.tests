import ../rules/census { Census, Counting }
import ../rules/choirs { with_leavers }
import ../rules/network { Network }
import ../rules/sheet
import ../rules/snowball { Snowball, stops_of }

fn lump_captions(counting: Counting) -> Text {
  ball = Snowball(Network(sheet.read(with_leavers, "")).people, [])
  stops = stops_of(ball.people)
  date = stops.last()?.date
  census = Census(ball.people, date, counting)
  scene = Scene {
    mode: :lumpy,
    ball,
    branches: [],
    layers: [],
    threads: [],
    lumps: none,
    stops,
    date,
    joined: 8,
    census,
  }

  everyone(8).map(it => caption(scene, it)).join(", ")
}

test "a lump's caption has its owner's cost, by what's being counted" {
  expect lump_captions(:still_singing) == "Ann +4, Bo +1, Cy +2, Di +1, Ed, Flo, Gil, Hal"
  expect lump_captions(:everyone) == "Ann +7, Bo +3, Cy +2, Di +1, Ed, Flo, Gil, Hal"
}

test "a long name keeps as many letters in any alphabet" {
  letter = each("a", "ж", "მ", "e\u{301}")
  expect shortened(letter.repeat(20)) == letter.repeat(20)
  expect shortened(letter.repeat(21)) == "{letter.repeat(19)}…"
}

expect shortened("Александра Константиновна") == "Александра Констант…"
