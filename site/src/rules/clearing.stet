// While a stretch creeps, it takes back the lead that has run from it. drips.stet and strays.stet
// find that lead, and this file moves it.
import ./creep { shortfall }
import ./drips
import ./forme { Line }
import ./grid { Cell, Patch, area, cell_at, width }
import ./lead { paper_high }
import ./mould { Mould }
import ./stillness { stays_put }
import ./strays
import ./surplus { Surplus }
import ./tray { Tray, sides }

// Strays are left until the end of a creep, when whatever was molten round them has set.
const ticks_for_strays = 60

// Moves a tick's worth of the drips and strays back into the stretch, so that all are gone in time.
pub fn draw_back(edit tray: Tray, line: Line, mould: Mould, stretch: [Patch], ticks_left: Int) {
  claim stays_put(old tray, tray)
  claim every cell in 0..area { does_no_harm(old tray, tray, line, stretch, cell) }

  to_clear = drips_and_strays(tray, line, stretch, ticks_left)
  if to_clear.is_empty() { return }

  var room = mould.room_in(tray, stretch), takers = takers_in(tray, line, mould, stretch)
  for surplus in to_clear {
    excess = Int(shortfall(surplus.left_over, tray.lead.depths[surplus.cell]))
    pace = max(wear(tray, surplus.cell), excess.ceil_div(max(ticks_left, 1)))
    var loss = min(pace, min(excess, room))
    while loss > 0 and not takers.is_empty() {
      invariant every cell in 0..area { does_no_harm(old tray, tray, line, stretch, cell) }
      invariant every cell in takers { is_in_middle(line, stretch, cell) }
      invariant loss <= 0 or tray.lead.depths[surplus.cell] - loss >= surplus.left_over

      index = (tray.chance(surplus.cell) * F64(takers.size)).to_int_clamped(0, area)
      taker = takers[index]
      amount = min(loss, Int(shortfall(tray.lead.depths[taker], mould.fullest(taker))))
      tray.move_lead(surplus.cell, taker, u16(amount))
      loss -= amount
      room -= amount
      if loss > 0 { _ = takers.swap_remove(index) }
    }
  }
}

// Clearing raises nothing high enough to print, and outside the stretch it only takes.
spec fn does_no_harm(before: Tray, after: Tray, line: Line, stretch: [Patch], cell: Cell) -> Bool {
  (was, now) = (before.lead.depths[cell], after.lead.depths[cell])
  (now <= was or now <= paper_high)
    and if not is_in_middle(line, stretch, cell) {
      after.tempers[cell] == before.tempers[cell]
        and (now == was or now < was and may_be_lowered(before, line, cell, now))
    }
}

spec fn is_in_middle(line: Line, stretch: [Patch], cell: Cell) -> Bool {
  line.head <= cell / width < line.foot
    and stretch.any(plot => plot.left <= cell % width < plot.right)
}

// It takes only cooled, loose lead that isn't a line's own. Outside the gap, that's just what would
// print, on this line or the next.
spec fn may_be_lowered(tray: Tray, line: Line, cell: Cell, depth: u16) -> Bool {
  y = cell / width
  is_in_gap = Line.all.any(below => below.top == line.bottom and below.top <= y < below.head)
  is_below = Line.all.any(below => below.top == line.bottom and below.top <= y < below.bottom)
  is_near = line.top <= y < line.bottom or is_below
  is_loose = tray.tempers[cell] == :loose and not (tray.heat[cell] >= 327.0)
  is_loose and depth >= tray.own_lead[cell] and (is_in_gap or is_near and depth >= paper_high)
}

fn drips_and_strays(tray: Tray, line: Line, stretch: [Patch], ticks_left: Int) -> List<Surplus> {
  claim every surplus in result { may_be_lowered(tray, line, surplus.cell, surplus.left_over) }

  var found = List<Surplus>()
  if ticks_left <= ticks_for_strays { found = strays.near(tray, line, stretch) }
  if Line.all.get(Int(line) + 1) is some(below) { found.append(drips.above(tray, below, stretch)) }
  found
}

// In a tick, a cell loses at least this depth, and also its drop to its lowest neighbor, spread
// over this many ticks.
const least_wear = 3
const ticks_to_wear_a_drop = 12

// A heap wears fastest at its edges, so it stays rounded as it shrinks.
fn wear(tray: Tray, cell: Cell) -> Int {
  var drop = 0
  for side in sides {
    drop = max(drop, Int(tray.lead.depths[cell]) - tray.lead.depths[cell + side])
  }

  least_wear + drop / ticks_to_wear_a_drop
}

// Lead that comes back joins the metal along the middle of the line, so that it leaves no specks.
fn takers_in(tray: Tray, line: Line, mould: Mould, stretch: [Patch]) -> List<Cell> {
  claim every cell in result { is_in_middle(line, stretch, cell) }

  var takers = List<Cell>()
  for plot in stretch {
    for y in line.head..line.foot {
      for x in plot.left..Int(plot.right) {
        cell = cell_at(x, y)
        has_room = 0 < tray.lead.depths[cell] < mould.fullest(cell)
        if has_room and not tray.is_held(cell) { takers.push(cell) }
      }
    }
  }

  takers
}
