// Whether colors can be told apart by eye, for the other tests to use.
import colors { Color }

// These are distances in Oklab, where about 0.02 can just be seen side by side. A small patch of
// color needs more than a broad one.
pub const broad_gap = 0.07
pub const small_gap = 0.11

pub fn difference(one: Color, other: Color) -> F64 {
  (from, to) = (one.to_oklab(), other.to_oklab())
  [from.0 - to.0, from.1 - to.1, from.2 - to.2].sum(it => it * it).sqrt()
}

// The positions of each two colors that are less than `gap` apart.
pub fn lookalikes(seen: [Color], gap: F64) -> List<(Size, Size)> {
  var pairs = List<(Size, Size)>()
  for later in 0..seen.size {
    for earlier in 0..later {
      if difference(seen[earlier], seen[later]) < gap { pairs.push((earlier, later)) }
    }
  }

  pairs
}

pub fn parsed(css: Str) -> Color { colors.parse(css) else panic("that's a color") }
