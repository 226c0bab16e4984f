// Wax is poured warm, and sets into a seal. Nothing reaches what's under it until it's burned off.
import ./film
import ./grid { Cell, Point, disc, is_inside }
import ./stillness { is_cold_or_dry, stays_put }
import ./tray { Tray, sides }

pub const radius = 30.0

const pouring_heat = 120.0
const melting_point = 60.0

// This is well below lead's melting point, and a sealed cell gets no hotter.
const boiling_point = 180.0

const deepest = 900

pub fn pour(edit tray: Tray, at: Point) {
  claim stays_put(old tray, tray)

  for touch in disc(at, radius) {
    depth = F64(tray.wax[touch.cell]) + 110.0 * touch.strength.sqrt()
    tray.wax[touch.cell] = u16(depth.to_int_clamped(0, deepest))
    tray.heat[touch.cell] = max(tray.heat[touch.cell], pouring_heat)
    tray.tiles.wake(touch.cell)
  }
}

// Advances a cell of wax by one tick.
pub fn advance(edit tray: Tray, cell: Cell) {
  proved require is_cold_or_dry(tray, cell)

  claim stays_put(old tray, tray)

  if tray.heat[cell] > boiling_point {
    boiled_off = ((F64(tray.heat[cell]) - boiling_point) / 7.0).to_int_clamped(1, deepest)
    tray.wax[cell] -= min(tray.wax[cell], u16(boiled_off))
    tray.heat[cell] = boiling_point
  }

  if tray.heat[cell] > melting_point { run(edit tray, cell) }
}

fn run(edit tray: Tray, cell: Cell) {
  proved require tray.heat[cell] <= boiling_point

  claim stays_put(old tray, tray)

  for side in sides {
    neighbor: Cell = cell + side
    if not is_inside(neighbor) { continue }
    room = deepest - tray.wax[neighbor]
    amount = min(film.flow(tray.wax, cell, neighbor, 100), room)
    if amount == 0 { continue }
    tray.wax[cell] -= amount
    tray.wax[neighbor] += amount
    tray.heat[neighbor] = max(tray.heat[neighbor], tray.heat[cell] - 2.0)
    tray.tiles.wake(neighbor)
  }
}
