// A lip is a low, rounded edge that's left on melted lead, where a creep would otherwise cut it off
// along a ruled line. That's at the foot of a gap, and beyond the ends of a stretch.
import ./forme { Line }
import ./grid { Cell, Column, cell_at }
import ./lead { pool_high, shoulder_high }
import ./noise { mottle }
import ./tray { Tray }

// How deep a lip is, this many cells out from an edge where the lead is that deep. One that starts
// as deep as a pool is from 3 to 10 cells broad, which varies along the edge.
pub fn depth_at(edge: Cell, depth_at_edge: F64, distance: Int) -> u16 {
  rise = F64(distance) / (3.0 + 7.0 * mottle(edge, 11.0))
  fall = F64(pool_high) * rise * rise.sqrt()
  u16((depth_at_edge - fall).to_int_clamped(0, pool_high))
}

// A block needs no lip, since its edge has always been straight. A drip may cover its head, so this
// looks all the way down for a shoulder or a joint.
pub fn has_block(tray: Tray, line: Line, x: Column) -> Bool {
  for y in line.head..line.foot {
    cell = cell_at(x, y)
    depth = tray.lead.depths[cell]
    if tray.tempers[cell] == :cast and (depth == shoulder_high or depth == shoulder_high / 2) {
      return true
    }
  }

  false
}
