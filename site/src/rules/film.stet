// How a thin layer of thick liquid, such as molten lead or wax, moves between neighboring cells.
import ./grid { Cell, cell_at, column_of, height, row_of, width }
import ./noise { eased, streaks }

// A film that's thinner than this clings to the tray, which gives a puddle its edge.
const clinging_depth = 70

// A drip leaves this much behind it.
const trail_depth = 130

// How much runs from a cell to its neighbor in one tick. `runniness` goes from 0, for a liquid that
// only slumps, to 255 for one that also drips down the tray.
pub fn flow(depths: [u16], from: Cell, to: Cell, runniness: u8) -> u16 {
  // A cell never runs dry, so a seal can't slide off what it covers.
  claim result == 0 or result < depths[from]

  depth = Int(depths[from])
  if depth <= clinging_depth { return 0 }

  // A thin film is much stiffer than a thick one, in which about a seventh of the pressure evens
  // out.
  thickness = min(depth + depths[to], 535)
  var amount =
    ((pressure(depths, from) - pressure(depths, to)) * thickness * thickness * thickness) >> 30
  if to == from + width {
    amount += (max(depth - trail_depth, 0) * runniness * slickness(from)) >> 16
  }

  u16(amount.clamp(0, depth - clinging_depth))
}

// Weight flattens the liquid, and surface tension, which goes by its curvature, rounds it.
fn pressure(depths: [u16], cell: Cell) -> Int {
  beside = Int(depths[cell - 1]) + depths[cell + 1]
  above_and_below = Int(depths[cell - width]) + depths[cell + width]
  Int(depths[cell]) * 9 / 2 - beside - above_and_below
}

// The tray is slicker in some lanes than in others, so a sheet of liquid breaks into drips. The
// lanes change so slowly down the tray that one row can stand for several.
const rows_a_sample = 16

const lanes: List<u8> = List.filled_by(width * height / rows_a_sample, i => {
  cell = cell_at(i % width, i / width * rows_a_sample)
  u8((160.0 * eased(2.2 * streaks(cell, 13.0, 117.0) - 1.0)).to_int_clamped(0, 255))
})

fn slickness(cell: Cell) -> u8 {
  lanes[row_of(cell) / rows_a_sample * width + column_of(cell)]
}
