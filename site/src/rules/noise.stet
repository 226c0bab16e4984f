// Irregularity that depends only on its arguments, so the same pouring always has the same result.

// A number from 0 up to 1, which is unrelated to that of any neighboring arguments.
pub fn speckle(a: Int, b: Int) -> F64 {
  var bits = (u32.wrap(a) *% 0x9e37_79b1) ^ (u32.wrap(b) *% 0x85eb_ca77)
  bits = (bits ^ (bits >> 15)) *% 0x2c1b_3c6d
  bits = (bits ^ (bits >> 13)) *% 0x297a_2d39
  F64(bits >> 8) / 16_777_216.0
}

// A number from 0 up to 1 that changes smoothly, in bumps that are `size` cells apart.
pub fn mottle(x: u16, y: u16, size: u8) -> F64 {
  (column, row) = (Int(x / size), Int(y / size))
  (across, down) = (eased(F64(x % size) / F64(size)), eased(F64(y % size) / F64(size)))
  above = mix(speckle(column, row), speckle(column + 1, row), across)
  below = mix(speckle(column, row + 1), speckle(column + 1, row + 1), across)
  mix(above, below, down)
}

pub fn mix(from: F64, to: F64, share: F64) -> F64 { from + (to - from) * share }

// Goes from 0 to 1 as `share` does, but starts and stops gently.
pub fn eased(share: F64) -> F64 {
  t = share.clamp(0.0, 1.0)
  t * t * (3.0 - 2.0 * t)
}

test "mottling stays in range, and has no jumps" (x: u8, y: u8) {
  expect 0.0 <= mottle(x, y, 30) < 1.0
  expect (mottle(x, y, 30) - mottle(u16(x) + 1, y, 30)).abs() < 0.06
}
