// Takes a proof from the tray.
import codec
import sha256 { Sha256 }
import ./grid { Cell, area, height, width }
import ./lead { paper_high }
import ./tray { Layer, Pigment, Tray }

// How much of each pigment the paper took up, at each cell of its printed side.
pub type Proof { pub readonly ink: [Layer; 3] }

// Stands for the marks and their colors, so that two proofs can be compared without their prints.
pub fn Proof.digest(self) -> Text {
  var hash = Sha256()
  for layer in @ink { hash.add(layer) }
  codec.hex(hash.digest())
}

pub fn pull(tray: Tray) -> Proof {
  // The paper is marked just where the tray, mirrored from left to right, is raised and inked, and
  // in the same pigments. Ink that's sealed under wax can't reach it. Whatever stands near its full
  // height gives up all of its ink.
  claim every pigment in 0..3 {
    every y in 0..height {
      every x in 0..width {
        spec under = y * width + (width - 1 - x)
        spec is_raised =
          tray.lead.depths[under] > paper_high or tray.lace[under] > 0 or tray.rice[under] > 0
        spec is_inked = tray.ink[pigment][under] > 0 and tray.wax[under] == 0
        spec mark = result.ink[pigment][y * width + x]
        spec is_tall =
          tray.lead.depths[under] >= 900 or tray.lace[under] >= 200 or tray.rice[under] >= 200
        (mark > 0) == (is_raised and is_inked)
          and mark <= tray.ink[pigment][under]
          and (if is_tall and is_inked { mark == tray.ink[pigment][under] })
      }
    }
  }

  Proof { ink: [print(tray, :indigo), print(tray, :rose), print(tray, :gold)] }
}

fn print(tray: Tray, pigment: Pigment) -> Layer {
  List.filled_by(area, cell => taken_up(tray, opposite(cell), pigment))
}

fn opposite(cell: Cell) -> Cell {
  grid.cell_at(grid.mirrored(grid.column_of(cell)), grid.row_of(cell))
}

// What's barely raised meets the paper lightly, which softens a letter's edge. Rounding up means
// that it still leaves a mark.
fn taken_up(tray: Tray, cell: Cell, pigment: Pigment) -> u8 {
  if tray.is_sealed(cell) { return 0 }
  firm = 200
  pressure = min(tray.relief(cell), firm)
  u8((Int(tray.ink[Int(pigment)][cell]) * pressure + firm - 1) / firm)
}
