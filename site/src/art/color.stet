// Colors that can be mixed, and the scales that turn heat and ash into color.

pub data Color { red: F64, green: F64, blue: F64 }

pub fn hex(code: Int) -> Color {
  Color { red: F64(code >> 16), green: F64((code >> 8) & 255), blue: F64(code & 255) }
}

pub fn Color.mixed(self, other: Color, share: F64) -> Color {
  part = share.clamp(0.0, 1.0)
  Color {
    red: @red + (other.red - @red) * part,
    green: @green + (other.green - @green) * part,
    blue: @blue + (other.blue - @blue) * part,
  }
}

pub fn Color.css(self, opacity: F64 = 1.0) -> Text {
  "rgb({@red.round()} {@green.round()} {@blue.round()} / {opacity.clamp(0.0, 1.0).round_to(3)})"
}

// How the inside of a kiln looks at each temperature.
pub const fire_colors = [
  (150.0, 0x241b18), (500.0, 0x45160f), (700.0, 0x84200f), (900.0, 0xc2410f),
  (1100.0, 0xec7a1a), (1250.0, 0xfbb040), (1400.0, 0xffe08a), (1550.0, 0xfff6d8),
]

// A scale is a list of values, in rising order, each with its color.
pub fn on_scale(scale: [(F64, Int)], value: F64) -> Color {
  above = scale.find_where(stop => stop.0 > value) else return hex(scale[scale.size - 1].1)
  if above == 0 { return hex(scale[0].1) }
  (low, high) = (scale[above - 1], scale[above])
  hex(low.1).mixed(hex(high.1), (value - low.0) / (high.0 - low.0))
}

// The same number from 0 to 1 for the same seed, so that a star or a freckle stays where it is.
pub fn noise(seed: Int, salt: Int = 0) -> F64 {
  ((F64(seed) * 12.9898 + F64(salt) * 78.233 + 1.0).sin() * 43758.5453).floor_mod(1.0)
}

test "a scale blends between its stops, and holds its ends" {
  scale = [(0.0, 0x000000), (100.0, 0xc86400)]
  expect on_scale(scale, 50.0).css() == "rgb(100 50 0 / 1)"
  expect on_scale(scale, -5.0) == hex(0x000000) and on_scale(scale, 900.0) == hex(0xc86400)
}
