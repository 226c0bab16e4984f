// Lead that cools slowly creeps into the shape of a mould that isn't there.
import ./forme { Line }
import ./grid { Cell, Patch, cell_at, column_of, is_inside, row_of }
import ./lead { paper_high, pool_high }
import ./noise { mottle }
import ./tray { Tray, sides }

// Freezing gives off heat, which keeps creeping metal at least this warm.
pub const creeping_heat = 120.0

// The most that a cell gains in one tick.
const bite = 12

// The cells that can take part in this tick, sorted by how their depths compare with the mould.
type Census {
  short: List<Cell> = [],
  spare: List<Cell> = [],
  // These are in the pool round a word, which its letters draw on once nothing is spare.
  pooled: List<Cell> = [],
}

// Moves the lead in these plots a little closer to the mould. `age` is the number of ticks since
// they began. Returns false if there's no metal left in them for a letter that needs some.
pub fn creep(edit tray: Tray, line: Line, mould: [u16], plots: [Patch], age: Int) -> Bool {
  census = take_census(edit tray, line, mould, plots)
  var has_enough = true
  for cell in census.short {
    // Starting at different times makes the words spread through the metal, as frost does.
    if F64(age) < 100.0 * mottle(u16(column_of(cell)), u16(row_of(cell)), 36) { continue }

    wanted = mould[line.offset_of(cell)]
    is_letter = wanted > pool_high
    sources = if is_letter and census.spare.is_empty() {
      census.pooled[..]
    } else {
      census.spare[..]
    }

    if sources.is_empty() {
      if is_letter { has_enough = false }
      continue
    }

    source = pick(sources, tray.chance(cell))
    tray.move_lead(source, cell, min(shortfall(tray.lead.depths[cell], wanted), bite))
  }

  for cell in census.spare {
    sink(edit tray, cell, mould[line.offset_of(cell)], census.spare)
  }

  has_enough
}

fn take_census(edit tray: Tray, line: Line, mould: [u16], plots: [Patch]) -> Census {
  var census = Census {}
  for plot in plots {
    for y in plot.top..Int(plot.bottom) {
      for x in plot.left..Int(plot.right) {
        cell = cell_at(x, y)
        (depth, wanted) = (tray.lead.depths[cell], mould[line.offset_of(cell)])
        if depth == 0 and wanted == 0 or tray.is_held(cell) { continue }

        if depth > 0 { tray.heat[cell] = max(tray.heat[cell], creeping_heat) }
        tray.tiles.wake(cell)
        if depth < wanted { census.short.push(cell) }
        if depth > wanted {
          census.spare.push(cell)
        } else if wanted <= pool_high and depth > 100 {
          census.pooled.push(cell)
        }
      }
    }
  }

  census
}

// Lets the metal that the mould has no use for sink into a level pool, too low to print.
fn sink(edit tray: Tray, cell: Cell, wanted: u16, others: [Cell]) {
  for side in sides {
    neighbor: Cell = cell + side
    (depth, beside) = (tray.lead.depths[cell], tray.lead.depths[neighbor])
    if is_inside(neighbor) and (beside > 0 or depth > pool_high) {
      tray.move_lead(cell, neighbor, min(shortfall(beside, depth) / 8, shortfall(wanted, depth)))
    }
  }

  // What's walled in, as in the middle of an O, drains away beneath the letter.
  other = pick(others, tray.chance(cell))
  if tray.lead.depths[cell] > max(wanted, pool_high) and tray.lead.depths[other] < pool_high {
    tray.move_lead(cell, other, min(tray.lead.depths[cell] - wanted, bite))
  }
}

fn shortfall(depth: u16, wanted: u16) -> u16 { wanted - min(depth, wanted) }

fn pick(cells: [Cell], chance: F64) -> Cell {
  cells[(chance * F64(cells.size)).to_int_clamped(0, grid.area)]
}
