// Lead that cools slowly creeps into the shape of a mould that isn't there. It does so in a
// stretch, which is the plots of one line's words that are creeping together.
import ./grid { Cell, Patch, cell_at }
import ./lead { pool_high }
import ./mould { Mould }
import ./noise { mottle, speckle }
import ./stillness { stays_put }
import ./tray { Tray, sides }

// Freezing gives off heat, which keeps creeping metal at least this warm.
pub const creeping_heat = 120.0

// The most that a cell gains in one tick.
const bite = 12

const latest_start = 100

// The cells that can take part in this tick, sorted by how their depths compare with the mould.
type Census {
  short: List<Cell> = [],
  spare: List<Cell> = [],
  // These are in the pool round a word, which its letters draw on once nothing is spare.
  pooled: List<Cell> = [],
}

// Moves the lead in a stretch a little closer to the mould. `age` is the number of ticks since it
// began. Returns false if there's no metal left in it for a letter that needs some.
pub fn creep(edit tray: Tray, mould: Mould, stretch: [Patch], age: Int) -> Bool {
  claim stays_put(old tray, tray)

  census = take_census(edit tray, mould, stretch)
  var has_enough = true
  for cell in census.short {
    // Starting at different times makes the words spread through the metal, as frost does.
    if age < latest_start and F64(age) < F64(latest_start) * mottle(cell, 36.0) { continue }

    wanted = mould.wanted(cell)
    is_letter = wanted > pool_high
    sources = if is_letter and census.spare.is_empty() {
      census.pooled[..]
    } else {
      census.spare[..]
    }

    if sources.is_empty() {
      if is_letter { has_enough = false }
      continue
    }

    source = pick(sources, tray.chance(cell))
    tray.move_lead(source, cell, min(shortfall(tray.lead.depths[cell], wanted), bite))
  }

  // Gathering is the costly part, so each cell does it at about every other tick.
  for cell in census.spare {
    if speckle(tray.ticks, cell) < 0.5 { gather(edit tray, mould, stretch, cell, census.spare) }
  }

  has_enough
}

fn take_census(edit tray: Tray, mould: Mould, stretch: [Patch]) -> Census {
  claim stays_put(old tray, tray)

  var census = Census {}
  for plot in stretch {
    for y in plot.top..Int(plot.bottom) {
      for x in plot.left..Int(plot.right) {
        cell = cell_at(x, y)
        (depth, wanted) = (tray.lead.depths[cell], mould.wanted(cell))
        if depth == 0 and wanted == 0 or tray.is_held(cell) { continue }

        if depth > 0 { tray.heat[cell] = max(tray.heat[cell], creeping_heat) }
        tray.tiles.wake(cell)
        if depth < wanted { census.short.push(cell) }
        if depth > wanted {
          census.spare.push(cell)
        } else if wanted <= pool_high and depth > 100 {
          census.pooled.push(cell)
        }
      }
    }
  }

  census
}

// Metal that the words have no use for gathers into puddles and beads, too low to print.
fn gather(edit tray: Tray, mould: Mould, stretch: [Patch], cell: Cell, others: [Cell]) {
  claim stays_put(old tray, tray)

  for side in sides {
    neighbor: Cell = cell + side
    if stretch.any(plot => plot.has(neighbor)) { level_out(edit tray, mould, cell, neighbor, 14) }
  }

  // It also drains along beneath the letters, or it would be trapped in the middle of an O.
  level_out(edit tray, mould, cell, pick(others, tray.chance(cell)), 24)
}

fn level_out(edit tray: Tray, mould: Mould, from: Cell, to: Cell, slowness: Int) {
  depth = tray.lead.depths[from]
  fall = mould.level(from, depth) - mould.level(to, tray.lead.depths[to])
  if fall < slowness { return }
  amount = u16(min(fall / slowness, 60))
  tray.move_lead(from, to, min(amount, shortfall(mould.wanted(from), depth)))
}

pub fn shortfall(depth: u16, wanted: u16) -> u16 { wanted - min(depth, wanted) }

fn pick(cells: [Cell], chance: F64) -> Cell {
  cells[(chance * F64(cells.size)).to_int_clamped(0, grid.area)]
}
