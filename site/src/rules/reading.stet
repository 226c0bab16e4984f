// Decides which words someone could read on a proof, by looking at nothing but the paper.
import ./forme { Stencil, Word }
import ./grid { Column, Patch }
import ./press { Proof }

// Less ink than this is too faint to read.
const faintest = 40

// A word is legible if nearly all of it printed, with no letter missing, and little else did there.
pub fn is_legible(paper: Proof, stencil: Stencil, word: Word) -> Bool {
  edges = stencil.edges.filter(edge => word.left <= edge <= word.right)
  for i in 1..edges.size {
    letter = tally(paper, stencil, edges[i - 1], edges[i])
    if letter.printed * 2 < letter.wanted { return false }
  }

  whole = tally(paper, stencil, word.left, word.right)
  whole.printed * 100 > whole.wanted * 85 and whole.stray * 100 < whole.wanted * 35
}

// How many cells should have printed, how many of those did, and how many others did.
type Tally { wanted: Int = 0, printed: Int = 0, stray: Int = 0 }

fn tally(paper: Proof, stencil: Stencil, left: Column, right: Column) -> Tally {
  line = stencil.line
  box = Patch { left, top: line.head, right: u16(right), bottom: u16(line.foot) }
  var counts = Tally {}
  for cell in box.cells() {
    is_marked = paper.ink.sum(layer => Int(layer[cell])) >= faintest
    coverage = stencil.coverage[line.offset_of(cell)]
    if coverage >= 200 {
      counts.wanted += 1
      if is_marked { counts.printed += 1 }
    } else if coverage == 0 and is_marked {
      counts.stray += 1
    }
  }

  counts
}
