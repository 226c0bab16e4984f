// Keeps `Tray.own_lead` up to date as a line's words change, so that their letters and their puddle
// are never taken for drips or strays.
import ./forme { Line }
import ./grid { Cell, Patch, area, cell_at, column_of, row_of }
import ./lead { paper_high }
import ./mould { Mould }
import ./noise { mottle }
import ./tray { Tray }

// While a plot creeps, all the lead in it is its own, since it's gathering whatever ran there too.
pub fn record_while_creeping(edit tray: Tray, plot: Patch) {
  claim every cell in 0..area {
    if plot.has(cell) {
      tray.is_held(cell) or tray.own_lead[cell] == tray.lead.depths[cell]
    }
  }

  for y in plot.top..Int(plot.bottom) {
    for x in plot.left..Int(plot.right) {
      cell = cell_at(x, y)
      if not tray.is_held(cell) { tray.own_lead[cell] = tray.lead.depths[cell] }
    }
  }
}

// Once it has set, it keeps its letters and its puddle, but no drip that it was still gathering.
pub fn record_once_set(edit tray: Tray, line: Line, mould: Mould, plot: Patch) {
  claim every cell in plot.cells() {
    tray.is_held(cell) or tray.own_lead[cell] >= mould.wanted(cell)
  }

  for cell in plot.cells() {
    if tray.is_held(cell) { continue }
    pooled = if row_of(cell) < line.head { pooled_in_gap(tray, line, mould, cell) } else { 0 }
    tray.own_lead[cell] = max(mould.wanted(cell), pooled)
  }
}

// A puddle is nearly level, so whatever stands well above it is on its way down.
fn pooled_in_gap(tray: Tray, line: Line, mould: Mould, cell: Cell) -> u16 {
  (depth, edge) = (tray.lead.depths[cell], cell_at(column_of(cell), line.head))
  is_draining = mould.level(cell, depth) > mould.level(edge, tray.lead.depths[edge]) + 100
  if is_draining { 0 } else { min(depth, brim(tray, line, cell)) }
}

// A puddle that has met the straight top of its band is kept to a wavy edge just below it.
fn brim(tray: Tray, line: Line, cell: Cell) -> u16 {
  x = column_of(cell)
  overflow = min(tray.puddle_around(cell_at(x, line.top)) / 60.0, 1.0)
  wave = 4.0 + 3.0 * (F64(x) / 5.0 + 4.0 * mottle(cell, 23.0)).sin()
  inset = F64(row_of(cell) - line.top) - overflow * wave
  u16((140.0 * inset).to_int_clamped(0, paper_high))
}
