// Each branch has a color of its own, in the picture and in the lists beside it.
import colors { Color }

// `lightening` is added to the lightness of whatever wears the tint.
pub data Tint { hue: F64, chroma: F64, lightening: F64 = 0.0 }

// Hue alone can't tell twelve apart, so some are light and some dark. Later branches repeat them.
const branch_tints = [
  Tint { hue: 22.0, chroma: 0.2, lightening: -0.07 },    // Red
  Tint { hue: 172.0, chroma: 0.16, lightening: 0.02 },   // Mint
  Tint { hue: 300.0, chroma: 0.19, lightening: -0.07 },  // Purple
  Tint { hue: 64.0, chroma: 0.17 },                      // Amber
  Tint { hue: 242.0, chroma: 0.18, lightening: -0.08 },  // Blue
  Tint { hue: 342.0, chroma: 0.18, lightening: 0.02 },   // Pink
  Tint { hue: 132.0, chroma: 0.22, lightening: -0.05 },  // Green
  Tint { hue: 200.0, chroma: 0.11, lightening: -0.18 },  // Deep teal
  Tint { hue: 106.0, chroma: 0.2, lightening: 0.08 },    // Yellow
  Tint { hue: 340.0, chroma: 0.2, lightening: -0.18 },   // Plum
  Tint { hue: 65.0, chroma: 0.11, lightening: -0.18 },   // Brown
  Tint { hue: 271.0, chroma: 0.21, lightening: -0.19 },  // Indigo
]

// Founders belong to no branch, and are the blue-gray of snow in shadow.
pub fn tint_of(branch: Size?) -> Tint {
  number = branch else return Tint { hue: 265.0, chroma: 0.055 }
  branch_tints[number % branch_tints.size]
}

pub fn Tint.color(self, lightness: F64, strength: F64 = 1.0) -> Text {
  "oklch({(lightness + @lightening).to_fixed(3)} {(@chroma * strength).to_fixed(3)} {@hue})"
}

// A branch's layers differ a little in depth, so that each member's can be seen.
pub fn Tint.on_layer(self, person: Size) -> Text {
  @color(0.89 - 0.025 * F64(person % 3), strength: 0.58)
}

pub fn Tint.on_hat(self) -> Text { @color(0.62) }

pub fn Tint.in_list(self) -> Color { colors.parse(@color(0.76)) else panic("that's a CSS color") }
