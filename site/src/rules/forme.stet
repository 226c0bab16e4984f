// Turns the outline of a line of text into the shape of the metal that would print it.
import ./blur { blurred }
import ./grid { Cell, Column, Patch, Row, area, cell_at, mirrored, rim, width }
import ./lead { Depths, pool_high, shoulder_high, type_high }

// Each line owns a band of the tray, from `top` to `bottom`, and its blocks of type stand between
// `head` and `foot`.
pub table Line | top: Row | head: Row | baseline: Row | foot: Row | bottom: Row {
  opening      | 16       | 48        | 80            | 94        | 108
  headline     | 108      | 122       | 190           | 216       | 230
  third        | 230      | 244       | 279           | 294       | 306
  fourth       | 306      | 318       | 353           | 368       | 380
  fifth        | 380      | 392       | 427           | 442       | 496
}

pub data Word { text: Text, left: Column, right: Column }

// Whether most of the narrower word lies within the other.
pub fn Word.shares_place_with(self, other: Word) -> Bool {
  overlap = min(@right, other.right) - max(@left, other.left)
  2 * overlap > min(@right - @left, other.right - other.left)
}

// A line of text as it should look on paper. `coverage` has a value for each cell of the line's
// band, from 0 outside the letters to 255 inside them. `edges` has the column where each letter
// starts, and then the one where the last ends.
pub data Stencil { line: Line, words: List<Word>, edges: List<Column>, coverage: List<u8> }

// A whole job, with a stencil for each line from the top down.
pub type Forme = List<Stencil>

// Where a cell of the tray comes in a list that has just this line's band.
pub fn Line.offset_of(self, cell: Cell) -> Int { cell - @top * width }

// A short line is filled out to this width with blank blocks, as a printer would. That also gives
// it enough metal for any old line that isn't too heavy.
const shortest_line = 600
const blank_width = 30

// The blocks that the line is made of, as they lie in the tray, in the order that they're read.
pub fn Stencil.blocks(self) -> List<Patch> {
  claim result.size > 0 and result[0].right - result[result.size - 1].left >= shortest_line
  claim every i in 1..result.size { result[i].right == result[i - 1].left }

  var edges = @edges
  while edges[edges.size - 1] - edges[0] < shortest_line {
    edges.insert(0, edges[0] - blank_width)
    edges.push(edges[edges.size - 1] + blank_width)
  }

  List.filled_by(edges.size - 1, i => Patch {
    left: width - edges[i + 1],
    top: @line.head,
    right: u16(width - edges[i]),
    bottom: u16(@line.foot),
  })
}

// The depths of newly cast type, in which each letter stands backwards on a block of its own.
pub fn cast(forme: [Stencil]) -> Depths {
  var depths = List.filled(area, u16(0))
  for stencil in forme {
    for block in stencil.blocks() {
      for cell in block.cells() {
        is_joint = grid.column_of(cell) == block.left
        depths[cell] = if is_joint { shoulder_high / 2 } else { shoulder_high }
      }
    }

    for offset, rise in beveled(stencil.backwards()) {
      cell = cell_at(0, stencil.line.top) + offset
      depths[cell] = raised(F64(depths[cell]), rise)
    }
  }

  depths
}

// The least depth that each cell of the band needs for the line to stand again. Remembered letters
// have no blocks, and rise from a pool that hugs them.
pub fn Stencil.recalled_depths(self) -> List<u16> {
  letters = @backwards()
  (rises, halo) = (beveled(letters), blurred(letters, width, 4))
  List.filled_by(letters.size, i => raised(pool_depth(halo[i]), rises[i]))
}

// Whether the letters would take nearly all the metal in a line of blanks. Such an old line might
// never finish creeping, and such a new one would leave so much over that it blotted the old ones.
pub fn Stencil.is_too_heavy(self) -> Bool {
  var needed = 0
  for rise in beveled(@lettered_rows().map(amount => F32(amount) / 255.0)) {
    if rise > 0.001 { needed += raised(F64(pool_high), rise) }
  }

  in_blanks = shortest_line * (@line.foot - @line.head) * shoulder_high
  needed * 100 > in_blanks * 95
}

// The rows that the letters and their slopes take up. Beveling is slow, and most rows are empty.
fn Stencil.lettered_rows(self) -> [u8] {
  top = (@coverage.find_where(amount => amount > 0) else 0) / width - 2
  bottom = (@coverage.find_last_where(amount => amount > 0) else 0) / width + 3
  @coverage[max(top * width, 0)..min(bottom * width, @coverage.size)]
}

// The square root gives the pool a rounded lip.
fn pool_depth(nearness: F32) -> F64 {
  F64(pool_high) * (F64(nearness) * 9.0 - 0.15).clamp(0.0, 1.0).sqrt()
}

fn Stencil.backwards(self) -> List<F32> {
  List.filled_by(@coverage.size, i => F32(@coverage[i - i % width + mirrored(i % width)]) / 255.0)
}

// Gives the letters sloping sides, which stay too low to print.
fn beveled(letters: [F32]) -> List<F32> {
  slopes = blurred(letters, width, 1)
  List.filled_by(letters.size, i => max(letters[i], min(slopes[i], 0.35)))
}

fn raised(base: F64, rise: F32) -> u16 {
  u16((base + (F64(type_high) - base) * F64(rise)).to_int_clamped(0, type_high))
}

// A word's plot is the part of the tray that it needs to itself. A line's plots meet in the spaces
// between its words, and together they cover its band from wall to wall.
pub fn Stencil.plot(self, index: Int) -> Patch {
  word = @words[index]
  from = if index > 0 { (@words[index - 1].right + word.left) / 2 } else { rim }
  to = if @words.get(index + 1) is some(next) { (word.right + next.left) / 2 } else { width - rim }
  Patch { left: width - to, top: @line.top, right: u16(width - from), bottom: u16(@line.bottom) }
}
