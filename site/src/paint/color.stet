// A color as the screen takes it, with each part from 0 to 1.
import ../rules/noise { mix }
import ../rules/tray { Pigment }

pub data Color { r: F64, g: F64, b: F64 }

pub fn rgb(r: F64, g: F64, b: F64) -> Color { Color { r, g, b } }

pub spec fn Color.is_in_range(self) -> Bool {
  0.0 <= @r <= 1.0 and 0.0 <= @g <= 1.0 and 0.0 <= @b <= 1.0
}

pub fn Color.scale(edit self, by: F64) {
  @r *= by
  @g *= by
  @b *= by
}

pub fn Color.lighten(edit self, by: F64) {
  @r += by
  @g += by
  @b += by
}

// Lays `other` over this color, lit by `light`, and hiding `share` of what was there.
pub fn Color.cover(edit self, other: Color, share: F64, light: F64 = 1.0) {
  @r = mix(@r, other.r * light, share)
  @g = mix(@g, other.g * light, share)
  @b = mix(@b, other.b * light, share)
}

// Filters this color through a transparent one, as watercolor does.
pub fn Color.glaze(edit self, other: Color, strength: F64) {
  @r *= mix(1.0, other.r, strength)
  @g *= mix(1.0, other.g, strength)
  @b *= mix(1.0, other.b, strength)
}

pub fn Color.store(self, edit pixels: [u8], at: u32) {
  pixels[4 * at] = byte_of(@r)
  pixels[4 * at + 1] = byte_of(@g)
  pixels[4 * at + 2] = byte_of(@b)
  pixels[4 * at + 3] = 255
}

fn byte_of(part: F64) -> u8 { u8((part * 255.0).to_int_clamped(0, 255)) }

table tint_of(pigment: Pigment) -> Color {
  :indigo => rgb(0.2, 0.36, 0.66)
  :rose   => rgb(0.8, 0.25, 0.42)
  :gold   => rgb(0.92, 0.7, 0.2)
}

// The color of each of the tray's layers of ink.
pub const tints: List<Color> = Pigment.all.map(tint_of)
