// Decides which words someone could read on a proof, by looking at nothing but the paper.
import ./forme { Stencil, Word }
import ./grid { Patch }
import ./press { Proof }

// Less ink than this is too faint to read.
const faintest = 40

// A word is legible if nearly all of its letters printed, and little else did among them.
pub fn is_legible(paper: Proof, stencil: Stencil, word: Word) -> Bool {
  line = stencil.line
  box = Patch { left: word.left, top: line.head, right: u16(word.right), bottom: u16(line.foot) }
  var wanted = 0, printed = 0, stray = 0
  for cell in box.cells() {
    is_marked = paper.ink.sum(layer => Int(layer[cell])) >= faintest
    coverage = stencil.coverage[line.offset_of(cell)]
    if coverage >= 200 {
      wanted += 1
      if is_marked { printed += 1 }
    } else if coverage == 0 and is_marked {
      stray += 1
    }
  }

  printed * 100 > wanted * 85 and stray * 100 < wanted * 35
}
