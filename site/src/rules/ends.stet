// Where a stretch that's creeping meets the rest of its line. No lead creeps across there, so a
// puddle on either side would be cut off along a ruled line, unless the mould were shaped for it.
import ./blur { average_around }
import ./forme { Line }
import ./grid { Cell, Column, Patch, cell_at, row_of, width }
import ./heat
import ./lead { pool_high }
import ./lips
import ./mould { Mould, off_center }
import ./noise { mottle }
import ./tray { Tray }

// `beyond` is the first column outside the stretch, and `inward` is the step from there into it.
pub data End { beyond: Column, inward: Int, is_next_stirred: Bool }

// A puddle thins out over this many cells, and the mould is changed for no more than `reach`.
const taper = 18.0
const reach = 60

// Shapes the mould for a stretch to creep with these ends, in place of any that it had before.
pub fn round(edit mould: Mould, tray: Tray, line: Line, stretch: [Patch], ends: [End]) {
  mould.restore()
  if ends.is_empty() { return }
  for end in ends { round_one(edit mould, tray, line, end) }

  // A ruled edge is better than a blot.
  if mould.room_in(tray, stretch) < 0 { mould.restore() }
}

// The stretch's own puddle draws back from the end along a curve. Melted lead on the other side is
// given a lip, unless it's about to creep and round itself.
fn round_one(edit mould: Mould, tray: Tray, line: Line, end: End) {
  across = melted_depths(tray, line, end.beyond)
  for y in line.top..line.bottom {
    edge = cell_at(end.beyond, y)
    inset = inset_at(line, edge)
    cut_off = if end.is_next_stirred { 0.0 } else { tapered(across, y - line.top) }
    for step in 1..=reach {
      x = end.beyond + end.inward * step
      if not (0 <= x < width) { break }
      nearness = (1.0 - (F64(step) - inset) / taper).clamp(0.0, 1.0)

      // The fifth power leaves most of the taper nearly full, so the puddle has a rounded shoulder.
      mould.shun(cell_at(x, y), nearness.powi(5))
      mould.add_lip(cell_at(x, y), lips.depth_at(edge, cut_off, step))
    }
  }
}

// These shape a puddle's end, in cells. It starts `overhang` beyond the stretch at the middle of
// the line. By the head and the foot of the blocks it has curved in by `bow`, and by `corner` more,
// which only sets in near them. It also wobbles in by up to `wobble`, in bumps `wobble_size` apart.
const overhang = 1.5
const bow = 5.0
const corner = 5.0
const wobble = 5.0
const wobble_size = 13.0

// How far in from an end the puddle starts, on this cell's row.
fn inset_at(line: Line, edge: Cell) -> F64 {
  off = off_center(line, row_of(edge))
  curve = bow * off.powi(2) + corner * off.powi(6) + wobble * mottle(edge, wobble_size) - overhang
  min(curve, F64(reach) - taper)
}

// The depths that need a lip, down a column of the band. A letter counts for no more than its pool.
// Lead that's held or molten is left as it lies, and a drip in the gap above will be taken back by
// the line that it came from.
fn melted_depths(tray: Tray, line: Line, x: Column) -> List<Int> {
  is_on_block = lips.has_block(tray, line, x)
  List.filled_by(line.bottom - line.top, i => {
    cell = cell_at(x, line.top + i)
    if is_on_block and tray.tempers[cell] == :cast { return 0 }
    if tray.is_held(cell) or heat.is_molten(tray, cell) { return 0 }
    depth = min(Int(tray.lead.depths[cell]), pool_high)
    if line.top + i < line.head { min(depth, tray.own_lead[cell]) } else { depth }
  })
}

// Falls away toward each end of a run of lead, and so rounds the corners of its lip. There's taken
// to be no lead beyond the band.
fn tapered(depths: [Int], index: Int) -> F64 {
  min(average_around(step => depths.get(index + step) else 0), F64(depths[index]))
}
