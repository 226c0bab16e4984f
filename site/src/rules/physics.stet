// Runs every material's rule, wherever something could move.
import ./grid { Cell, cell_at }
import ./heat
import ./ink
import ./lace
import ./rice
import ./stillness { is_doused, is_quenched, stays_put }
import ./tray { Tray }
import ./water
import ./wax

pub const ticks_a_second = 60

pub fn advance(edit tray: Tray) {
  claim tray.lead.weight == old tray.lead.weight
  claim stays_put(old tray, tray)

  patches = tray.tiles.restless()
  tray.tiles.count_down()
  tray.steaming.clear()
  tray.ticks += 1

  // Going from the bottom up stops a drip from crossing the whole tray in one tick.
  for patch in reverse patches {
    for y in reverse patch.top..Int(patch.bottom) {
      for x in patch.left..Int(patch.right) { advance_cell(edit tray, cell_at(x, y)) }
    }
  }
}

fn advance_cell(edit tray: Tray, cell: Cell) {
  claim stays_put(old tray, tray)

  // Lead that water has seeped onto is quenched at its next turn.
  claim if is_doused(old tray, cell) { tray.tempers[cell] == :quenched }

  if tray.water[cell] > 0 { water.advance(edit tray, cell) }
  if tray.is_sealed(cell) { wax.advance(edit tray, cell) }
  if tray.lace[cell] > 0 { lace.advance(edit tray, cell) }
  prove if is_doused(old tray, cell) { is_quenched(tray, cell) }
  if tray.grains[cell] > 0 { rice.advance(edit tray, cell) }
  if tray.heat[cell] > 0.0 { heat.advance(edit tray, cell) }
  if ink.total_at(tray, cell) > 0 { ink.advance(edit tray, cell) }
}
