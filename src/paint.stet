// Colors that can be mixed before they go to the terminal.
import colors
import extra/tui

// Each channel runs from 0 to 255.
pub data Paint { red: F64, green: F64, blue: F64 }

pub fn hex(code: u32) -> Paint {
  Paint { red: F64(code >> 16), green: F64((code >> 8) & 255), blue: F64(code & 255) }
}

pub const black = hex(0x000000)
pub const white = hex(0xffffff)

pub fn Paint.mix(self, other: Paint, share: F64) -> Paint {
  Paint {
    red: @red + (other.red - @red) * share,
    green: @green + (other.green - @green) * share,
    blue: @blue + (other.blue - @blue) * share,
  }
}

fn Paint.brightness(self) -> F64 { 0.3 * @red + 0.6 * @green + 0.1 * @blue }

pub fn Paint.is_dark(self) -> Bool { @brightness() < 115.0 }

// Black or white, whichever has more contrast with this color. By WCAG's measure, they're equal at
// a luminance of 0.179, and the better one never has less than 4.5 to 1.
pub fn Paint.clearest_ink(self) -> Paint {
  luminance = 0.2126 * light(@red) + 0.7152 * light(@green) + 0.0722 * light(@blue)
  if luminance > 0.179 { black } else { white }
}

fn light(value: F64) -> F64 { colors.srgb_to_linear(value / 255.0) }

// Turns land gray, and leaves water blue. Just dimming it won't do where red and yellow have a
// meaning, since a terminal with 256 colors rounds a dim tan to brick red or olive.
pub fn Paint.without_warmth(self) -> Paint {
  gray = @brightness()
  Paint { red: gray, green: gray, blue: max(@blue, gray) }
}

// Its lightness, and then two numbers for its hue, in a space where distances match the eye's.
pub fn Paint.to_oklab(self) -> (F64, F64, F64) {
  colors.rgb(channel(@red), channel(@green), channel(@blue)).to_oklab()
}

pub fn Paint.color(self) -> tui.Color { :rgb(channel(@red), channel(@green), channel(@blue)) }

fn channel(value: F64) -> u8 { u8(value.round().to_int_clamped(0, 255)) }

expect hex(0x102030).mix(hex(0x3040f0), 0.5).color() == :rgb(0x20, 0x30, 0x90)
