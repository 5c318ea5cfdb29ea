// Each branch has a hue of its own, in the picture and in the lists beside it.
import colors { Color }

// These are picked to be easy to tell apart. Later branches go on round by the golden angle.
const first_hues = [25.0, 170.0, 300.0, 70.0, 245.0, 345.0, 130.0, 205.0]

pub data Tint { hue: F64, chroma: F64 }

// Founders belong to no branch, and are the blue-gray of snow in shadow.
pub fn tint_of(branch: Size?) -> Tint {
  number = branch else return Tint { hue: 265.0, chroma: 0.055 }
  Tint { hue: first_hues.get(number) else (F64(number) * 137.5).floor_mod(360.0), chroma: 0.15 }
}

pub fn Tint.color(self, lightness: F64, strength: F64 = 1.0) -> Text {
  "oklch({lightness.to_fixed(3)} {(@chroma * strength).to_fixed(3)} {@hue})"
}

// A branch's layers differ a little in depth, so that each member's can be seen.
pub fn Tint.on_layer(self, person: Size) -> Text {
  @color(0.89 - 0.025 * F64(person % 3), strength: 0.58)
}

pub fn Tint.on_hat(self) -> Text { @color(0.62) }

pub fn Tint.in_list(self) -> Color { colors.parse(@color(0.76)) else panic("that's a CSS color") }
