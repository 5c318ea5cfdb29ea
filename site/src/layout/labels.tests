test "no name covers a head or another name, or runs off the side" (spots: List<(u8, u8)>) {
  heads = spots.map(((x, y)) => Circle { center: Point { x: F64(x), y: F64(y) }, radius: 8.0 })
  placed =
    arrange(List.filled_by(heads.size, it => Label { person: it, width: 40.0 }), heads, 255.0)
  for label in placed {
    is_over = heads.any(
      it => (it.center.x - label.center.x).abs() < 25.0
        and (it.center.y - label.center.y).abs() < 11.0
    )
    expect not is_over and 20.0 <= label.center.x <= 235.0
    expect placed.count(
      it => (it.center.x - label.center.x).abs() < 40.0
        and (it.center.y - label.center.y).abs() < 12.0
    ) == 1
  }
}

test "a name goes beside its head if the room below is taken" {
  heads = [100.0, 120.0].map(x => Circle { center: Point { x, y: 50.0 }, radius: 8.0 })
  wanted = [Label { person: 1, width: 40.0 }, Label { person: 0, width: 40.0 }]
  expect arrange(wanted, heads, 300.0).map(it => it.center)
    == [Point { x: 120.0, y: 66.0 }, Point { x: 69.0, y: 50.0 }]
}

// In a row of standing figures, those whose name is nearer to someone else's head than their own.
fn misnamed(widths: [F64], gap: F64) -> List<Size> {
  heads = List.filled_by(widths.size, it => Circle {
    center: Point { x: 100.0 + gap * F64(it), y: 50.0 },
    radius: 10.0,
  })

  wanted = List.filled_by(widths.size, it => Label { person: it, width: widths[it], side: :above })
  arrange(wanted, heads, 1000.0)
    .filter(label => heads.min_by(it => it.gap_to(label.center)) != heads[label.person])
    .map(it => it.person)
}

test "in a full row of guests, no name is over the next guest's head" {
  expect misnamed([44.0, 50.0, 50.0, 50.0], 22.0) == []
}

test "a short name doesn't go between two heads, if it would be nearer the wrong one" {
  expect misnamed([51.0, 12.0, 10.0], 35.0) == []
}

test "in any standing row, each name is nearest to its own head" (widths: List<u8>, spare: u8) {
  expect misnamed(widths.map(it => 10.0 + F64(it % 120)), 20.0 + F64(spare % 25)) == []
}
