// Lead that has run down into the gap below a line. A creep gathers whatever lies in its own band,
// so this file clears the rest of the gap, which is the top of the next line's band.
import ./creep { pick, shortfall }
import ./forme { Line }
import ./grid { Cell, Column, Patch, area, cell_at, column_of, row_of, width }
import ./heat
import ./lead { paper_high, pool_high, shoulder_high }
import ./mould { Mould }
import ./noise { mottle }
import ./stillness { stays_put }
import ./tray { Tray, sides }

// A cell that has more lead than should be left there.
type Drip { cell: Cell, left_over: u16 }

// Moves a tick's worth of the drips below these plots back into them, so that all are gone in time.
pub fn draw_back(edit tray: Tray, line: Line, mould: Mould, plots: [Patch], ticks_left: Int) {
  claim stays_put(old tray, tray)
  claim every cell in 0..area { does_no_harm(old tray, tray, line, cell) }

  below = Line.all.get(Int(line) + 1) else return
  drips = drips_above(tray, below, plots)
  if drips.is_empty() { return }
  takers = takers_in(tray, line, mould, plots)
  if takers.is_empty() { return }

  for drip in drips {
    taker = pick(takers, tray.chance(drip.cell))
    excess = shortfall(drip.left_over, tray.lead.depths[drip.cell])
    loss = max(wear(tray, drip.cell), Int(excess).ceil_div(max(ticks_left, 1)))
    room = shortfall(tray.lead.depths[taker], mould.fullest(taker))
    tray.move_lead(drip.cell, taker, min(u16(loss), min(excess, room)))
  }
}

// Clearing raises nothing high enough to print. Outside the line's own band, it takes only cooled,
// loose lead from the gap, and none that's the lower line's own.
spec fn does_no_harm(before: Tray, after: Tray, line: Line, cell: Cell) -> Bool {
  (was, now, y) = (before.lead.depths[cell], after.lead.depths[cell], cell / width)
  is_in_gap = Line.all.any(below => below.top == line.bottom and below.top <= y < below.head)
  is_drip = is_in_gap and before.tempers[cell] == :loose and not (before.heat[cell] >= 327.0)
  (now <= was or now <= paper_high)
    and if y < line.top or y >= line.bottom {
      after.tempers[cell] == before.tempers[cell]
        and (now == was or is_drip and before.placed[cell] <= now < was)
    }
}

fn drips_above(tray: Tray, below: Line, plots: [Patch]) -> List<Drip> {
  claim every drip in result {
    below.top <= drip.cell / width < below.head
      and drip.left_over >= tray.placed[drip.cell]
      and tray.tempers[drip.cell] == :loose
      and not (tray.heat[drip.cell] >= 327.0)
  }

  var drips = List<Drip>()
  for plot in plots {
    for y in below.top..below.head {
      for x in plot.left..Int(plot.right) {
        cell = cell_at(x, y)
        if tray.lead.depths[cell] <= tray.placed[cell] or not is_free(tray, cell) { continue }
        left_over = max(tray.placed[cell], lip(tray, below, cell))
        if tray.lead.depths[cell] > left_over { drips.push(Drip { cell, left_over }) }
      }
    }
  }

  drips
}

fn is_free(tray: Tray, cell: Cell) -> Bool {
  tray.tempers[cell] == :loose and not tray.is_held(cell) and not heat.is_molten(tray, cell)
}

// A drip wears fastest at its edges, so it stays rounded as it shrinks.
fn wear(tray: Tray, cell: Cell) -> Int {
  var step = 0
  for side in sides {
    step = max(step, Int(tray.lead.depths[cell]) - tray.lead.depths[cell + side])
  }

  3 + step / 12
}

// Lead that lies past the gap keeps a rounded lip, or it would be cut off along a ruled line. A
// block needs none, since its edge has always been straight.
fn lip(tray: Tray, below: Line, cell: Cell) -> u16 {
  edge = cell_at(column_of(cell), below.head)
  rise = F64(below.head - row_of(cell)) / (3.0 + 7.0 * mottle(edge, 11.0))
  fall = F64(pool_high) * rise * rise.sqrt()
  depth = (depth_around(tray, edge) - fall).to_int_clamped(0, pool_high)
  if depth == 0 or has_block(tray, below, column_of(cell)) { 0 } else { u16(depth) }
}

// A drip may cover the head of a block, so this looks all the way down for a shoulder or a joint.
fn has_block(tray: Tray, line: Line, x: Column) -> Bool {
  for y in line.head..line.foot {
    cell = cell_at(x, y)
    depth = tray.lead.depths[cell]
    if tray.tempers[cell] == :cast and (depth == shoulder_high or depth == shoulder_high / 2) {
      return true
    }
  }

  false
}

// Lead that comes back joins the metal along the middle of the line, so that it leaves no specks.
// There are no takers if the plots are so full that any more would print, once it had settled.
fn takers_in(tray: Tray, line: Line, mould: Mould, plots: [Patch]) -> List<Cell> {
  claim every cell in result { line.head <= cell / width < line.foot }

  var takers = List<Cell>(), room = 0
  for plot in plots {
    for y in line.top..line.bottom {
      is_middle = line.head <= y < line.foot
      for x in plot.left..Int(plot.right) {
        cell = cell_at(x, y)
        if tray.is_held(cell) { continue }
        (depth, fullest) = (tray.lead.depths[cell], mould.fullest(cell))
        room += Int(max(mould.wanted(cell), fullest)) - depth
        if is_middle and 0 < depth < fullest { takers.push(cell) }
      }
    }
  }

  if room > 0 { takers } else { [] }
}

// While a plot creeps, all the lead in the gap above it is its own, since it's gathering that too.
pub fn keep_all(edit tray: Tray, line: Line, plot: Patch) {
  claim every cell in (Patch { ..plot, bottom: u16(line.head) }).cells() {
    tray.is_held(cell) or tray.placed[cell] == tray.lead.depths[cell]
  }

  for cell in (Patch { ..plot, bottom: u16(line.head) }).cells() {
    if not tray.is_held(cell) { tray.placed[cell] = tray.lead.depths[cell] }
  }
}

// Once it has set, it keeps its letters and its puddle, but no drip that it was still gathering.
pub fn keep_puddle(edit tray: Tray, line: Line, mould: Mould, plot: Patch) {
  claim every cell in (Patch { ..plot, bottom: u16(line.head) }).cells() {
    tray.is_held(cell) or tray.placed[cell] >= mould.wanted(cell)
  }

  for cell in (Patch { ..plot, bottom: u16(line.head) }).cells() {
    if tray.is_held(cell) { continue }
    (depth, edge) = (tray.lead.depths[cell], cell_at(column_of(cell), line.head))

    // A puddle is nearly level, so whatever stands well above it is on its way down.
    is_draining = mould.level(cell, depth) > mould.level(edge, tray.lead.depths[edge]) + 100
    pooled = if is_draining { 0 } else { min(depth, brim(tray, line, cell)) }
    tray.placed[cell] = max(mould.wanted(cell), pooled)
  }
}

// A puddle that has met the straight top of its band is kept to a wavy edge just below it.
fn brim(tray: Tray, line: Line, cell: Cell) -> u16 {
  x = column_of(cell)
  overflow = min(depth_around(tray, cell_at(x, line.top)) / 60.0, 1.0)
  wave = 4.0 + 3.0 * (F64(x) / 5.0 + 4.0 * mottle(cell, 23.0)).sin()
  inset = F64(row_of(cell) - line.top) - overflow * wave
  u16((140.0 * inset).to_int_clamped(0, paper_high))
}

// A smooth average of the depths along a row, in which a letter counts for no more than its pool.
fn depth_around(tray: Tray, cell: Cell) -> F64 {
  var total = 0
  for aside in -5..=5 {
    total += (6 - aside.abs()) * min(Int(tray.lead.depths[cell + aside]), pool_high)
  }

  F64(total) / 36.0
}
