// Thrown rice slides down the tray until something stops it, and piles up there. Each grain has a
// seat of its own, and the seats are a few cells apart.
import math { tau }
import ./grid { Cell, Point, column_of, disc, height, rim, row_of, width }
import ./noise { speckle }
import ./stillness { is_cold_or_dry, stays_put }
import ./tray { Tray }

pub const radius = 46.0

const seat_size = 4
const poses = 12
const burning_heat = 300.0

// No part of a grain is further than this from its seat.
const reach = 5

// A cell that a grain covers, as a step from its seat, and how thick the grain is there.
data Part { across: Int, down: Int, thickness: u8 }

const shapes: List<List<Part>> =
  List.filled_by(poses, pose => shape(tau * F64(pose) / F64(2 * poses)))

fn shape(angle: F64) -> List<Part> {
  var parts = List<Part>()
  for down in -reach..=reach {
    for across in -reach..=reach {
      along = (F64(across) * angle.cos() + F64(down) * angle.sin()) / 5.9
      aside = (F64(down) * angle.cos() - F64(across) * angle.sin()) / 2.6
      thickness = (255.0 * (1.0 - along * along - aside * aside)).to_int_clamped(0, 255)
      if thickness > 0 { parts.push(Part { across, down, thickness: u8(thickness) }) }
    }
  }

  parts
}

pub fn throw(edit tray: Tray, at: Point) {
  claim every cell in 0..grid.area {
    tray.wax[cell] == 0 or tray.grains[cell] == old tray.grains[cell]
  }

  for touch in disc(at, radius) {
    if tray.chance(touch.cell) < 0.02 * touch.strength and is_free_seat(tray, touch.cell) {
      pose = (speckle(tray.ticks, touch.cell) * F64(poses)).to_int_clamped(0, poses - 1)
      seat(edit tray, touch.cell, u8(pose + 1))
    }
  }
}

fn is_free_seat(tray: Tray, cell: Cell) -> Bool {
  (x, y) = (column_of(cell), row_of(cell))
  margin = rim + reach
  is_clear_of_wall = margin <= x < width - margin and margin <= y < height - margin
  is_seat = is_clear_of_wall and x % seat_size == 2 and y % seat_size == 2
  is_seat and tray.grains[cell] == 0 and not tray.is_sealed(cell)
}

// Advances the grain that's seated in this cell by one tick.
pub fn advance(edit tray: Tray, cell: Cell) {
  proved require is_cold_or_dry(tray, cell)

  claim stays_put(old tray, tray)

  if tray.heat[cell] > burning_heat { return remove(edit tray, cell) }
  if tray.is_sealed(cell) { return }

  lean = if tray.chance(cell) < 0.5 { -1 } else { 1 }
  for aside in [0, lean, -lean, 2 * lean, -2 * lean] {
    below: Cell = cell + seat_size * (width + aside)
    climb = Int(tray.lead.depths[below]) - tray.lead.depths[cell]
    if is_free_seat(tray, below) and climb < 120 {
      grain = tray.grains[cell]
      remove(edit tray, cell)
      seat(edit tray, below, grain)
      return
    }
  }
}

pub fn remove(edit tray: Tray, cell: Cell) { seat(edit tray, cell, 0) }

// Changes what's in a seat, and lays out the rice round it again, since grains overlap.
fn seat(edit tray: Tray, cell: Cell, grain: u8) {
  claim every other in 0..grid.area {
    other == cell or tray.grains[other] == old tray.grains[other]
  }

  tray.grains[cell] = grain
  for down in -reach..=reach {
    for across in -reach..=reach {
      tray.rice[cell + down * width + across] = 0
      tray.tiles.wake(cell + down * width + across)
    }
  }

  for down in -2 * seat_size..=2 * seat_size by seat_size {
    for across in -2 * seat_size..=2 * seat_size by seat_size {
      other = tray.grains[cell + down * width + across]
      if other == 0 { continue }
      for part in shapes[other - 1] {
        (x, y) = (across + part.across, down + part.down)
        if x.abs() <= reach and y.abs() <= reach {
          tray.rice[cell + y * width + x] = part.thickness
        }
      }
    }
  }
}
