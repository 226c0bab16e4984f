// A drip is lead that has run down from a line, and cooled in the gap above the next line's blocks.
// A creep gathers whatever lies in its own band, so these are the drips in the rest of the gap,
// which is the top of the next line's band.
import ./forme { Line }
import ./grid { Cell, Patch, cell_at, column_of, row_of, width }
import ./lips
import ./surplus { Surplus }
import ./tray { Tray }

// The drips above this line, which have run from a stretch of the one before it.
pub fn above(tray: Tray, below: Line, stretch: [Patch]) -> List<Surplus> {
  claim every drip in result {
    below.top <= drip.cell / width < below.head
      and drip.left_over >= tray.own_lead[drip.cell]
      and tray.tempers[drip.cell] == :loose
      and not (tray.heat[drip.cell] >= 327.0)
  }

  var drips = List<Surplus>()
  for plot in stretch {
    for y in below.top..below.head {
      for x in plot.left..Int(plot.right) {
        cell = cell_at(x, y)
        if tray.lead.depths[cell] <= tray.own_lead[cell] or not tray.is_free(cell) { continue }
        left_over = max(tray.own_lead[cell], lip(tray, below, cell))
        if tray.lead.depths[cell] > left_over { drips.push(Surplus { cell, left_over }) }
      }
    }
  }

  drips
}

// Lead that lies past the gap keeps a rounded lip, unless it's on a block.
fn lip(tray: Tray, below: Line, cell: Cell) -> u16 {
  edge = cell_at(column_of(cell), below.head)
  depth = lips.depth_at(edge, tray.puddle_around(edge), below.head - row_of(cell))
  if depth == 0 or lips.has_block(tray, below, column_of(cell)) { 0 } else { depth }
}
