// The shape that a line's metal remembers.
import ./forme { Line, Stencil }
import ./grid { Cell, Patch, cell_at, point_of, width }
import ./lead { paper_high, pool_high }
import ./noise { mix, mottle }
import ./tray { Tray }

// Each list has a value for every cell of the line's band, which begins at `start`. The plain ones
// are as the others were before they were shaped for the ends of a stretch.
pub type Mould {
  start: Cell,
  depths: List<u16>,
  hollows: List<i16>,
  plain_depths: List<u16>,
  plain_hollows: List<i16>,
}

pub fn Mould.new(stencil: Stencil) -> Mould {
  (start, depths) = (cell_at(0, stencil.line.top), stencil.recalled_depths())
  hollows = List.filled_by(depths.size, offset => hollow(stencil.line, start + offset))
  Mould { start, plain_depths: depths, plain_hollows: hollows, depths, hollows }
}

// How strongly a place draws spare metal. It's uneven, and strongest along the middle of the line.
fn hollow(line: Line, cell: Cell) -> i16 {
  at = point_of(cell)
  off = off_center(line, grid.row_of(cell))
  bumps = 1100.0 * mottle(cell, 20.0) + 260.0 * mottle(cell, 11.0)
  near_wall = max((at.x - F64(width) / 2.0).abs() - 310.0, 0.0)
  i16((bumps - 560.0 * off * off - 20.0 * near_wall).to_int_clamped())
}

// Goes from -1 at the head of the line's blocks to 1 at their foot.
pub fn off_center(line: Line, y: grid.Row) -> F64 {
  (2.0 * F64(y) - F64(line.head + line.foot)) / F64(line.foot - line.head)
}

// No spare metal settles in a place that draws it as little as this, at any level that's safe.
const dry_hollow = -1200.0

// Keeps spare metal off a cell, from not at all at 0 to entirely at 1.
pub fn Mould.shun(edit self, cell: Cell, share: F64) {
  edit draw = @hollows[cell - @start]
  draw = i16(min(mix(F64(draw), dry_hollow, share), F64(draw)).to_int_clamped())
}

// Has the creep leave at least this much in a cell, which is too little to print.
pub fn Mould.add_lip(edit self, cell: Cell, depth: u16) {
  proved require depth <= pool_high

  @depths[cell - @start] = max(@wanted(cell), depth)
}

// Undoes every `shun` and `add_lip`.
pub fn Mould.restore(edit self) {
  @depths = @plain_depths
  @hollows = @plain_hollows
}

// The depth that a creep fills the cell to. That's what the old words need to stand, or any lip
// that has been added there, if that's deeper.
pub fn Mould.wanted(self, cell: Cell) -> u16 { @depths[cell - @start] }

// Spare metal moves from a higher level to a lower one, and is very reluctant to rise above the
// pool.
pub fn Mould.level(self, cell: Cell, depth: u16) -> Int {
  overflow = max(Int(depth) - pool_high, 0)
  6 * overflow + depth - @hollows[cell - @start]
}

// Spare metal that has settled at this level is too low to print, even in the deepest hollow.
const highest_safe_level = 900

// The depth that the cell has at that level.
pub fn Mould.fullest(self, cell: Cell) -> u16 {
  depth = highest_safe_level + Int(@hollows[cell - @start])
  u16(min(depth, (depth + 6 * pool_high) / 7).clamp(0, paper_high))
}

// How much more lead a stretch can take and stay below that level, once it has settled.
pub fn Mould.room_in(self, tray: Tray, stretch: [Patch]) -> Int {
  var room = 0
  for plot in stretch {
    for y in plot.top..Int(plot.bottom) {
      for x in plot.left..Int(plot.right) {
        cell = cell_at(x, y)
        if tray.is_held(cell) { continue }
        room += Int(max(@wanted(cell), @fullest(cell))) - tray.lead.depths[cell]
      }
    }
  }

  room
}
