// A stray is melted lead that lies high enough to print near a stretch, and is no part of a letter.
import ./forme { Line }
import ./grid { Cell, Patch, cell_at, inside, width }
import ./lead { paper_high }
import ./surplus { Surplus }
import ./tray { Tray }

// Lead spreads as it runs, so it's looked for this far beyond a stretch, which is a flame's radius.
const reach = 44

// The strays beside a stretch, or on the line below it. Each is to be left just so deep that it
// prints no more than its own line's letters.
pub fn near(tray: Tray, line: Line, stretch: [Patch]) -> List<Surplus> {
  claim every stray in result {
    line.top <= stray.cell / width < end_of_next(line)
      and stray.left_over >= max(tray.own_lead[stray.cell], paper_high)
      and tray.tempers[stray.cell] == :loose
      and not (tray.heat[stray.cell] >= 327.0)
  }

  var strays = List<Surplus>()
  for plot in stretch {
    (left, right) = (max(plot.left - reach, inside.left), min(plot.right + reach, inside.right))
    for y in line.top..end_of_next(line) {
      for x in left..Int(right) {
        cell = cell_at(x, y)
        left_over = max(tray.own_lead[cell], paper_high)
        if tray.lead.depths[cell] <= left_over or not tray.is_free(cell) { continue }
        if not is_in_slumped_letter(tray, cell) { strays.push(Surplus { cell, left_over }) }
      }
    }
  }

  strays
}

// A letter that has slumped lies up to two cells from where it stood.
fn is_in_slumped_letter(tray: Tray, cell: Cell) -> Bool {
  grid.disc(grid.point_of(cell), 2.5).any(touch => {
    (depth, own) = (tray.lead.depths[touch.cell], tray.own_lead[touch.cell])
    own > paper_high and depth < own and tray.tempers[touch.cell] == :loose
  })
}

fn end_of_next(line: Line) -> grid.Row { (Line.all.get(Int(line) + 1) else line).bottom }
