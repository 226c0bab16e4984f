// Water quenches whatever is hot, and soon dries.
import ./grid { Cell, Point, disc }
import ./seep { seep }
import ./stillness { is_frozen, is_warm_from_melting, stays_put }
import ./tray { Tray }

pub const radius = 50.0

pub fn pour(edit tray: Tray, at: Point) {
  claim stays_put(old tray, tray)

  // All the melted lead that it lands on is frozen, unless that has already gone cold.
  claim every touch in disc(at, radius) {
    if is_warm_from_melting(old tray, touch.cell) { is_frozen(tray, touch.cell) }
  }

  for touch in disc(at, radius) {
    depth = u8((touch.strength * 500.0).to_int_clamped(1, 255))
    tray.water[touch.cell] = max(tray.water[touch.cell], depth)
    tray.tiles.wake(touch.cell)
  }
}

// Advances a wet cell by one tick.
pub fn advance(edit tray: Tray, cell: Cell) {
  claim stays_put(old tray, tray)

  if tray.heat[cell] > 0.0 { quench(edit tray, cell) }
  seep(edit tray.water, edit tray.tiles, tray.wax, cell, 30)
  tray.water[cell] -= min(tray.water[cell], 3)
  tray.tiles.wake(cell)
}

fn quench(edit tray: Tray, cell: Cell) {
  if tray.heat[cell] > 100.0 and tray.chance(cell) < 0.004 { tray.steaming.push(cell) }
  tray.heat[cell] = 0.0
  if tray.tempers[cell] == :loose and tray.lead.depths[cell] > 0 { tray.tempers[cell] = :quenched }
}
