// The tray is a grid of cells, seen from above, and numbered row by row from the top left.

pub const width = 768
pub const height = 512
pub const area = width * height

// The tray's wall is this many cells thick, and nothing is poured on it or flows over it.
pub const rim = 16

pub type Cell = Int where 0 <= it < area
pub type Column = Int where 0 <= it < width
pub type Row = Int where 0 <= it < height

pub fn cell_at(x: Column, y: Row) -> Cell { y * width + x }
pub fn column_of(cell: Cell) -> Column { cell % width }
pub fn row_of(cell: Cell) -> Row { cell / width }
pub fn mirrored(x: Column) -> Column { width - 1 - x }

pub fn is_inside(cell: Cell) -> Bool {
  rim <= column_of(cell) < width - rim and rim * width <= cell < area - rim * width
}

// A place that's measured in cells, and may be outside the tray.
pub data Point { x: F64, y: F64 }

pub fn point_of(cell: Cell) -> Point { Point { x: F64(column_of(cell)), y: F64(row_of(cell)) } }

pub fn Point.distance_to(self, other: Point) -> F64 {
  claim not (result < 0.0)

  (across, down) = (other.x - @x, other.y - @y)
  (across * across + down * down).sqrt()
}

pub fn Point.toward(self, other: Point, share: F64) -> Point {
  Point { x: @x + (other.x - @x) * share, y: @y + (other.y - @y) * share }
}

// A rectangle of cells, which stops just short of `right` and `bottom`.
pub data Patch { left: Column, top: Row, right: u16, bottom: u16 }

pub const inside = Patch { left: rim, top: rim, right: width - rim, bottom: height - rim }

pub fn Patch.has(self, cell: Cell) -> Bool {
  @left <= column_of(cell) < @right and @top <= row_of(cell) < @bottom
}

pub fn Patch.cells(self) -> List<Cell> {
  claim every cell in 0..area {
    if @has(cell) { result.has(cell) }
  }

  var cells = List<Cell>()
  for y in @top..Int(@bottom) {
    for x in @left..Int(@right) { cells.push(cell_at(x, y)) }
  }

  cells
}

// A cell that a tool reaches. The strength falls from 1 under the tool to 0 at the edge of its
// reach.
pub data Touch { cell: Cell, strength: F64 }

// The cells within `radius` of `center`, leaving out any that aren't inside the tray's wall.
pub fn disc(center: Point, radius: F64) -> List<Touch> {
  proved require radius >= 1.0

  claim every touch in result { 0.0 <= touch.strength <= 1.0 }

  left = (center.x - radius).to_int_clamped(rim, width - rim)
  right = (center.x + radius + 1.0).to_int_clamped(rim, width - rim)
  top = (center.y - radius).to_int_clamped(rim, height - rim)
  bottom = (center.y + radius + 1.0).to_int_clamped(rim, height - rim)
  var touches = List<Touch>()
  for y in top..bottom {
    invariant every touch in touches { 0.0 <= touch.strength <= 1.0 }

    for x in left..right {
      invariant every touch in touches { 0.0 <= touch.strength <= 1.0 }

      reach = center.distance_to(Point { x: F64(x), y: F64(y) }) / radius
      if reach < 1.0 {
        prove reach >= 0.0
        touches.push(Touch { cell: cell_at(x, y), strength: 1.0 - reach * reach })
      }
    }
  }

  touches
}
