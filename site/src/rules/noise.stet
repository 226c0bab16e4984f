// Irregularity that depends only on its arguments, so the same pouring always has the same result.
import ./grid { Cell, column_of, row_of }

// A number from 0 up to 1, which is unrelated to that of any neighboring arguments.
pub fn speckle(a: Int, b: Int) -> F64 {
  claim 0.0 <= result <= 16_777_215.0 / 16_777_216.0

  var bits = (u32.wrap(a) *% 0x9e37_79b1) ^ (u32.wrap(b) *% 0x85eb_ca77)
  bits = (bits ^ (bits >> 15)) *% 0x2c1b_3c6d
  bits = (bits ^ (bits >> 13)) *% 0x297a_2d39
  F64(bits >> 8) / 16_777_216.0
}

// A number from 0 up to 1 that changes smoothly over the tray, in bumps that are `size` cells
// apart. They're turned at an angle, so that they don't line up with the type.
pub fn mottle(cell: Cell, size: F64, pattern: u8 = 0) -> F64 {
  (x, y) = (F64(column_of(cell)) / size, F64(row_of(cell)) / size)
  smooth(0.8 * x + 0.6 * y + 100.0 * F64(pattern), 0.8 * y - 0.6 * x)
}

// The same, but drawn out into long streaks down the tray.
pub fn streaks(cell: Cell, breadth: F64, length: F64) -> F64 {
  smooth(F64(column_of(cell)) / breadth, F64(row_of(cell)) / length)
}

fn smooth(x: F64, y: F64) -> F64 {
  (column, row) = (x.floor().to_int_clamped(), y.floor().to_int_clamped())
  (across, down) = (eased(x - x.floor()), eased(y - y.floor()))
  above = mix(speckle(column, row), speckle(column + 1, row), across)
  below = mix(speckle(column, row + 1), speckle(column + 1, row + 1), across)
  mix(above, below, down)
}

pub fn mix(from: F64, to: F64, share: F64) -> F64 { from + (to - from) * share }

// Goes from 0 to 1 as `share` does, but starts and stops gently.
pub fn eased(share: F64) -> F64 {
  t = share.clamp(0.0, 1.0)
  t * t * (3.0 - 2.0 * t)
}

test "mottling stays in range, and has no jumps" (x: u8, y: u8) {
  cell = grid.cell_at(x, y)
  expect 0.0 <= mottle(cell, 36.0) < 1.0
  expect (mottle(cell, 36.0) - mottle(cell + 1, 36.0)).abs() < 0.06
}
