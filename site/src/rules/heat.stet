// The flame, and what heat does to lead.
import ./film
import ./grid { Cell, Point, disc, is_inside }
import ./noise { mix }
import ./stillness { is_cold_or_dry, stays_put }
import ./tray { Tray, sides }

pub const melting_point = 327.0
pub const hottest = 760.0
pub const flame_radius = 44.0

pub fn hold_flame(edit tray: Tray, at: Point) {
  for touch in disc(at, flame_radius) {
    warm(edit tray, touch.cell, min(150.0 * touch.strength, 85.0))
  }
}

// The hotter a cell is, the less it gains, so a pass of the flame melts it and only a flame that
// lingers makes it run.
pub fn warm(edit tray: Tray, cell: Cell, degrees: F64) {
  tray.heat[cell] = F32(mix(F64(tray.heat[cell]), hottest, degrees / hottest))
  tray.tiles.wake(cell)
}

pub fn is_molten(tray: Tray, cell: Cell) -> Bool {
  tray.heat[cell] >= melting_point and tray.lead.depths[cell] > 0
}

// Advances a warm cell by one tick.
pub fn advance(edit tray: Tray, cell: Cell) {
  proved require is_cold_or_dry(tray, cell)

  claim stays_put(old tray, tray)

  if is_molten(tray, cell) {
    tray.tempers[cell] = :loose
    run(edit tray, cell)
  }

  // Bare iron cools much sooner than lead or wax does.
  kept = if tray.lead.depths[cell] > 0 or tray.is_sealed(cell) { 0.998 } else { 0.95 }
  tray.heat[cell] = F32(max(F64(tray.heat[cell]) * kept - 1.0, 0.0))
  tray.tiles.wake(cell)
}

fn run(edit tray: Tray, cell: Cell) {
  claim stays_put(old tray, tray)

  heat = F64(tray.heat[cell])
  runniness = u8(((heat - 380.0) * 0.8).to_int_clamped(0, 255))
  for side in sides {
    neighbor: Cell = cell + side
    if not is_inside(neighbor) { continue }
    amount = film.flow(tray.lead.depths, cell, neighbor, runniness)
    if amount == 0 or tray.is_held(neighbor) { continue }

    // The metal takes its heat with it.
    tray.move_lead(cell, neighbor, amount)
    share = min(F64(amount) / F64(tray.lead.depths[neighbor]), 1.0)
    tray.heat[neighbor] = F32(mix(F64(tray.heat[neighbor]), heat, share))
  }
}
