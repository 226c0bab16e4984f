// How a thin layer of thick liquid, such as molten lead or wax, moves between neighboring cells.
import ./grid { Cell, column_of, row_of, width }
import ./noise { mottle }

// A film that's thinner than this clings to the tray, which gives a puddle its edge.
const clinging_depth = 70.0

// How much runs from a cell to its neighbor in one tick. `runniness` goes from 0, for a liquid that
// only slumps, to 1 for one that also drips down the tray.
pub fn flow(depths: [u16], from: Cell, to: Cell, runniness: F64) -> u16 {
  depth = F64(depths[from])
  if depth <= clinging_depth { return 0 }

  var push = pressure(depths, from) - pressure(depths, to)
  if runniness > 0.0 and (to - from).abs() == width {
    push += runniness * slope_at(min(from, to)) * if to > from { 1.0 } else { -1.0 }
  }

  thickness = min((depth + F64(depths[to])) / 640.0, 1.0)
  amount = min(push * thickness * thickness * thickness / 8.0, depth - clinging_depth)
  u16(amount.to_int_clamped(0, 1000))
}

// Weight flattens the liquid, and surface tension, which goes by its curvature, rounds it.
fn pressure(depths: [u16], cell: Cell) -> F64 {
  beside = F64(depths[cell - 1]) + F64(depths[cell + 1])
  above_and_below = F64(depths[cell - width]) + F64(depths[cell + width])
  4.25 * F64(depths[cell]) - beside - above_and_below
}

// The tray is slicker in some lanes than in others, so a sheet of liquid breaks into drips.
fn slope_at(cell: Cell) -> F64 {
  slickness = mottle(u16(column_of(cell)), u16(row_of(cell) / 5), 15)
  900.0 * slickness * slickness * slickness
}
