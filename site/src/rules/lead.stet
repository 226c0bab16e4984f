// The metal in the tray. Other files can only move it from one cell to another, so none of them can
// make or lose any.
import ./grid { Cell, area }

// The depth of lead at the face of a letter, at the block that a new letter stands on, and in the
// pool that a remembered one rises from.
pub const type_high = 1000
pub const shoulder_high = 340
pub const pool_high = 420

// Paper touches lead that's deeper than this.
pub const paper_high = 700

pub type Depths = List<u16> where it.size == area

pub type Lead { pub readonly depths: Depths, pub readonly weight: Int }
  claim @weight == @depths.sum(depth => Int(depth))

pub fn Lead.new(take depths: Depths) -> Lead {
  claim result.depths == depths

  Lead { weight: depths.sum(depth => Int(depth)), depths }
}

// Moves `wanted`, or as much of it as one cell has and the other has room for.
pub fn Lead.shift(edit self, from: Cell, to: Cell, wanted: u16) {
  claim @weight == old @weight
  claim every cell in 0..area {
    cell == from or cell == to or @depths[cell] == old @depths[cell]
  }

  amount = min(wanted, min(@depths[from], u16.max_value() - @depths[to]))
  @depths[from] -= amount
  @depths[to] += amount
}
