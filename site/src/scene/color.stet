// Colors that can be mixed and lit.

// The channels run from 0 to 255, and the opacity from 0 to 1.
pub data Color { red: F64, green: F64, blue: F64, opacity: F64 = 1.0 }

// From a number that's written as 0xrrggbb.
pub fn rgb(hex: Int) -> Color {
  Color { red: F64(hex >> 16), green: F64((hex >> 8) & 255), blue: F64(hex & 255) }
}

pub const shadow = rgb(0x4d2333)
pub const sunlight = rgb(0xfff6dc)

pub fn Color.mixed(self, other: Color, share: F64) -> Color {
  Color {
    ..self,
    red: @red + (other.red - @red) * share,
    green: @green + (other.green - @green) * share,
    blue: @blue + (other.blue - @blue) * share,
  }
}

pub fn Color.darker(self, share: F64) -> Color { @mixed(shadow, share) }
pub fn Color.lighter(self, share: F64) -> Color { @mixed(sunlight, share) }
pub fn Color.faded(self, opacity: F64) -> Color { Color { ..self, opacity } }

pub fn Color.css(self) -> Text {
  "rgb({@red.to_fixed(0)} {@green.to_fixed(0)} {@blue.to_fixed(0)} / {@opacity.to_fixed(2)})"
}

expect rgb(0x102030).mixed(rgb(0x304050), 0.5).faded(0.25).css() == "rgb(32 48 64 / 0.25)"
