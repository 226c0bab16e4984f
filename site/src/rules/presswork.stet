// The steps of inking the type and taking a proof, which happen one at a time.
import ./grid { Patch, Row, height, inside, rim, width }
import ./ink { RollerInk }

pub type Presswork =
  | clear
  | rolling(row: Row, carried: RollerInk)
  | laying(share: F64)
  | pressed
  | peeling(fold: F64)  // The paper has been folded back from the left as far as this column.

const rows_rolled_a_tick = 12

// While there's paper on the tray, nothing under it moves.
pub fn Presswork.covers_tray(self) -> Bool { self is :laying(_) | :pressed | :peeling(_) }

// The rows that the roller inks in this tick, and what with.
pub fn Presswork.under_roller(self) -> (Patch, RollerInk)? {
  :rolling(row, carried) = self else return none
  (Patch { ..inside, top: row, bottom: u16(min(row + rows_rolled_a_tick, height - rim)) }, carried)
}

// The step one tick later. `held_at` is the column where a hand is pressing, if one is.
pub fn Presswork.next(self, held_at: F64?) -> Presswork {
  match self {
    :clear => :clear
    :rolling(row, _) if row + rows_rolled_a_tick >= height - rim => :clear
    :rolling(row, carried) => :rolling(row + rows_rolled_a_tick, carried)
    :laying(share) => if share >= 1.0 { :pressed } else { :laying(share + 0.05) }
    :pressed => if held_at is none { :pressed } else { :peeling(0.0) }
    :peeling(fold) => peeled(fold, held_at)
  }
}

// The paper's edge follows the hand, and once it's let go, the rest comes away by itself.
fn peeled(fold: F64, held_at: F64?) -> Presswork {
  if held_at is some(x) and fold <= F64(width) / 2.0 {
    return :peeling(fold + (x / 2.0 - fold) * 0.2)
  }

  if fold >= F64(width) { :clear } else { :peeling(fold + 7.0 + fold / 60.0) }
}
