// What it means for quenched and sealed lead to stay put. Only claims use this file, and it reads
// the tray's layers for itself, so that it can't share a mistake with the materials.
import ./grid { Cell, area, width }
import ./tray { Tray }

// Quenched lead is still quenched and hasn't moved, and a seal is still a seal, with nothing
// changed under it. Doused lead hasn't moved either, and can only go on to be quenched or sealed.
// So what holds of one tick holds of any number of them.
pub spec fn stays_put(before: Tray, after: Tray) -> Bool {
  every cell in 0..area { stays_put_at(before, after, cell) }
}

pub spec fn stays_put_at(before: Tray, after: Tray, cell: Cell) -> Bool {
  is_unmoved = after.lead.depths[cell] == before.lead.depths[cell]
  if is_clear_of_lace(before.lace, cell) {
    is_clear_of_lace(after.lace, cell)
      and (if is_frozen(before, cell) { is_frozen(after, cell) and is_unmoved })
      and (if is_doused(before, cell) {
        is_unmoved
          and (is_doused(after, cell) or is_frozen(after, cell) or is_under_seal(after, cell))
      })
      and (if is_under_seal(before, cell) {
        is_under_seal(after, cell) and is_untouched(before, after, cell)
      })
  }
}

// All that a seal would cover is as it was. Of rice, that's any grain whose middle is in the cell.
pub spec fn is_untouched(before: Tray, after: Tray, cell: Cell) -> Bool {
  after.lead.depths[cell] == before.lead.depths[cell]
    and after.tempers[cell] == before.tempers[cell]
    and after.lace[cell] == before.lace[cell]
    and after.grains[cell] == before.grains[cell]
    and every pigment in 0..3 { after.ink[pigment][cell] == before.ink[pigment][cell] }
}

// Lead is frozen from the moment that water lands on it, until it's heated to its melting point.
pub spec fn is_frozen(tray: Tray, cell: Cell) -> Bool {
  is_quenched(tray, cell) or tray.water[cell] > 0 and tray.tempers[cell] == :quenched
}

pub spec fn is_quenched(tray: Tray, cell: Cell) -> Bool {
  tray.tempers[cell] == :quenched and tray.heat[cell] < 327.0
}

pub spec fn can_be_quenched(tray: Tray, cell: Cell) -> Bool {
  has_melted = tray.tempers[cell] is :loose | :quenched and tray.lead.depths[cell] > 0
  has_melted and tray.heat[cell] > 0.0 and tray.wax[cell] == 0
}

// Water has reached warm, melted lead. If it seeped there, the lead isn't quenched until the cell's
// next turn, and wax may run over it first.
pub spec fn is_doused(tray: Tray, cell: Cell) -> Bool {
  tray.water[cell] > 0 and can_be_quenched(tray, cell)
}

// Wax that's any hotter than this is boiling away, unless there's water to cool it.
pub spec fn is_under_seal(tray: Tray, cell: Cell) -> Bool {
  tray.wax[cell] > 0 and (tray.heat[cell] <= 180.0 or tray.water[cell] > 0)
}

// This is how water leaves a cell, and it has its turn before the other materials.
pub spec fn is_cold_or_dry(tray: Tray, cell: Cell) -> Bool {
  tray.heat[cell] == 0.0 or tray.water[cell] == 0
}

// Lace may catch fire, and it then heats what's within six cells of it, as a flame would.
pub spec fn is_clear_of_lace(lace: [u8], cell: Cell) -> Bool {
  every other in 0..lace.size { lace[other] == 0 or not are_near(cell, other) }
}

pub spec fn are_near(one: Int, other: Int) -> Bool {
  (one % width - other % width).abs() <= 6 and (one / width - other / width).abs() <= 6
}
