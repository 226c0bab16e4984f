// Water quenches whatever is hot, and soon dries.
import ./grid { Cell, Point, disc }
import ./seep { seep }
import ./stillness { can_be_quenched, is_doused, is_frozen, is_quenched, is_untouched, stays_put }
import ./tray { Tray }

pub const radius = 50.0

pub fn pour(edit tray: Tray, at: Point) {
  claim stays_put(old tray, tray)

  // All the melted lead that it lands on is frozen, unless that's sealed or has gone cold.
  claim every touch in disc(at, radius) {
    if can_be_quenched(old tray, touch.cell) { is_frozen(tray, touch.cell) }
  }

  for touch in disc(at, radius) {
    invariant every cell in 0..grid.area {
      if can_be_quenched(old tray, cell) { can_be_quenched(tray, cell) }
    }

    depth = u8((touch.strength * 500.0).to_int_clamped(1, 255))
    tray.water[touch.cell] = max(tray.water[touch.cell], depth)
    quench(edit tray, touch.cell)
    tray.tiles.wake(touch.cell)
  }
}

// Advances a wet cell by one tick.
pub fn advance(edit tray: Tray, cell: Cell) {
  claim stays_put(old tray, tray)

  // However the water got here, it quenches warm, melted lead, but not under a seal.
  claim if is_doused(old tray, cell) { is_quenched(tray, cell) }
  claim if old tray.wax[cell] > 0 { is_untouched(old tray, tray, cell) }

  quench(edit tray, cell)
  if tray.heat[cell] > 100.0 and tray.chance(cell) < 0.004 { tray.steaming.push(cell) }
  tray.heat[cell] = 0.0
  seep(edit tray.water, edit tray.tiles, tray.wax, cell, 30)
  tray.water[cell] -= min(tray.water[cell], 3)
  tray.tiles.wake(cell)
}

fn quench(edit tray: Tray, cell: Cell) {
  if tray.heat[cell] <= 0.0 or not tray.is_wet(cell) { return }
  if tray.tempers[cell] == :loose and tray.lead.depths[cell] > 0 { tray.tempers[cell] = :quenched }
}
