// Keeps `Tray.own_lead` up to date as a line's words change, so that their letters and their puddle
// are never taken for drips or strays.
import ./forme { Line }
import ./grid { Cell, Patch, area, cell_at, column_of, row_of }
import ./lead { paper_high }
import ./mould { Mould }
import ./noise { mottle }
import ./tray { Tray }

// While a plot creeps, all the lead in it is its own, since it's gathering whatever ran there too.
pub fn record_while_creeping(edit tray: Tray, plot: Patch) {
  claim every cell in 0..area {
    if plot.has(cell) {
      tray.is_held(cell) or tray.own_lead[cell] == tray.lead.depths[cell]
    }
  }

  for y in plot.top..Int(plot.bottom) {
    for x in plot.left..Int(plot.right) {
      cell = cell_at(x, y)
      if not tray.is_held(cell) { tray.own_lead[cell] = tray.lead.depths[cell] }
    }
  }
}

// Once it has set, it keeps its letters and its puddle, but no drip that it was still gathering.
pub fn record_once_set(edit tray: Tray, line: Line, mould: Mould, plot: Patch) {
  claim every cell in plot.cells() {
    tray.is_held(cell) or tray.own_lead[cell] >= mould.wanted(cell)
  }

  for cell in plot.cells() {
    if tray.is_held(cell) { continue }
    pooled = if row_of(cell) < line.head { pooled_in_gap(tray, line, mould, cell) } else { 0 }
    tray.own_lead[cell] = max(mould.wanted(cell), pooled)
  }
}

// A puddle's level varies by no more than this, so whatever stands higher is on its way down.
const puddle_unevenness = 100

// How much of a cell's lead, in the gap above a line, belongs to that line's puddle.
fn pooled_in_gap(tray: Tray, line: Line, mould: Mould, cell: Cell) -> u16 {
  (depth, edge) = (tray.lead.depths[cell], cell_at(column_of(cell), line.head))
  puddle_level = mould.level(edge, tray.lead.depths[edge])
  is_draining = mould.level(cell, depth) > puddle_level + puddle_unevenness
  if is_draining { 0 } else { min(depth, brim(tray, line, cell)) }
}

// A puddle that's this deep along the top of its band gets the whole wave, and a thinner one less.
const overflowing_depth = 60.0

// The wave runs this many rows below the top of the band, and swings this many each way.
const wave_inset = 4.0
const wave_swing = 3.0
const columns_a_radian = 5.0

// So that it doesn't repeat, it slips by up to this many radians, in bumps this many cells apart.
const most_slip = 4.0
const slip_size = 23.0

// The puddle may be this much deeper with each row below the wave.
const depth_a_row = 140.0

// A puddle that has met the straight top of its band is kept to a wavy edge just below it.
fn brim(tray: Tray, line: Line, cell: Cell) -> u16 {
  x = column_of(cell)
  overflow = min(tray.puddle_around(cell_at(x, line.top)) / overflowing_depth, 1.0)
  angle = F64(x) / columns_a_radian + most_slip * mottle(cell, slip_size)
  wave = wave_inset + wave_swing * angle.sin()
  rows_below_wave = F64(row_of(cell) - line.top) - overflow * wave
  u16((depth_a_row * rows_below_wave).to_int_clamped(0, paper_high))
}
