// How a thin layer of thick liquid, such as molten lead or wax, moves between neighboring cells.
import ./grid { Cell, width }
import ./noise { eased, streaks }

// A film that's thinner than this clings to the tray, which gives a puddle its edge.
const clinging_depth = 70.0

// A drip leaves this much behind it.
const trail_depth = 130.0

// How much runs from a cell to its neighbor in one tick. `runniness` goes from 0, for a liquid that
// only slumps, to 1 for one that also drips down the tray.
pub fn flow(depths: [u16], from: Cell, to: Cell, runniness: F64) -> u16 {
  depth = F64(depths[from])
  if depth <= clinging_depth { return 0 }

  // A thin film is stiffer than a thick one.
  thickness = min((depth + F64(depths[to])) / 560.0, 1.0)
  var amount =
    (pressure(depths, from) - pressure(depths, to)) * thickness * thickness * thickness / 7.0
  if runniness > 0.0 and to == from + width {
    amount += runniness * slickness(from) * max(depth - trail_depth, 0.0)
  }

  u16(min(amount, depth - clinging_depth).to_int_clamped(0, 1000))
}

// Weight flattens the liquid, and surface tension, which goes by its curvature, rounds it.
fn pressure(depths: [u16], cell: Cell) -> F64 {
  beside = F64(depths[cell - 1]) + F64(depths[cell + 1])
  above_and_below = F64(depths[cell - width]) + F64(depths[cell + width])
  4.4 * F64(depths[cell]) - beside - above_and_below
}

// The tray is slicker in some lanes than in others, so a sheet of liquid breaks into drips.
fn slickness(cell: Cell) -> F64 { 0.62 * eased(2.2 * streaks(cell, 13.0, 117.0) - 1.0) }
