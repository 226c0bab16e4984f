// Melted lead that lies high enough to print near a stretch, and is no part of a letter.
import ./forme { Line }
import ./grid { Cell, Patch, cell_at, inside, width }
import ./lead { paper_high }
import ./tray { Tray }

// Lead spreads as it runs, so it's looked for this far beyond a stretch, which is a flame's radius.
const reach = 44

// The deepest that a cell can be and print no more than its own line's letters.
pub fn highest_clean(tray: Tray, cell: Cell) -> u16 { max(tray.own_lead[cell], paper_high) }

// The cells where strays lie beside a stretch, or on the line below it.
pub fn near(tray: Tray, line: Line, stretch: [Patch]) -> List<Cell> {
  claim every cell in result {
    line.top <= cell / width < end_of_next(line)
      and tray.tempers[cell] == :loose
      and not (tray.heat[cell] >= 327.0)
  }

  var strays = List<Cell>()
  for plot in stretch {
    (left, right) = (max(plot.left - reach, inside.left), min(plot.right + reach, inside.right))
    for y in line.top..end_of_next(line) {
      for x in left..Int(right) {
        cell = cell_at(x, y)
        if tray.lead.depths[cell] <= highest_clean(tray, cell) { continue }
        if tray.is_free(cell) and not is_in_slumped_letter(tray, cell) { strays.push(cell) }
      }
    }
  }

  strays
}

// A letter that has slumped lies up to two cells from where it stood.
fn is_in_slumped_letter(tray: Tray, cell: Cell) -> Bool {
  grid.disc(grid.point_of(cell), 2.5).any(touch => {
    (depth, own) = (tray.lead.depths[touch.cell], tray.own_lead[touch.cell])
    own > paper_high and depth < own and tray.tempers[touch.cell] == :loose
  })
}

fn end_of_next(line: Line) -> grid.Row { (Line.all.get(Int(line) + 1) else line).bottom }
