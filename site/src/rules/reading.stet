// Decides which words someone could read on a proof, by looking at nothing but the paper.
import ./forme { Stencil, Word }
import ./grid { Column, Patch }
import ./press { Proof }

// Less ink than this is too faint to read.
const faintest = 40

// A cell should print if a letter covers this much of it.
const solid = 200

// A word is legible if nearly all of it printed, with no letter missing, and little else did there.
pub fn is_legible(paper: Proof, stencil: Stencil, word: Word) -> Bool {
  edges = stencil.edges.filter(edge => word.left <= edge <= word.right)
  for i in 1..edges.size {
    letter = tally(paper, stencil, edges[i - 1], edges[i])
    if letter.printed * 2 < letter.wanted { return false }
  }

  whole = tally(paper, stencil, word.left, word.right)
  whole.printed * 100 > whole.wanted * 85 and whole.stray * 100 < whole.wanted * 35
}

// How many marked cells the word accounts for, less the cells where it's at odds with the paper.
pub fn fit(paper: Proof, stencil: Stencil, word: Word) -> Int {
  Tally { wanted, printed, stray } = tally(paper, stencil, word.left, word.right)
  printed - (wanted - printed) - stray
}

// Whether the words that were read on one line of a proof make up all of this stencil.
pub fn has_all_of(stencil: Stencil, legible: [Word]) -> Bool {
  stencil.words.all(word => {
    legible.any(other => other.text == word.text and other.shares_place_with(word))
      or not can_be_printed(stencil, word)
  })
}

// Some words have nothing solid to print, such as a blank Braille cell, or a dot in tiny type.
pub fn can_be_printed(stencil: Stencil, word: Word) -> Bool {
  cells = box(stencil, word.left, word.right).cells()
  cells.any(cell => stencil.coverage[stencil.line.offset_of(cell)] >= solid)
}

fn box(stencil: Stencil, left: Column, right: Column) -> Patch {
  Patch { left, top: stencil.line.head, right: u16(right), bottom: u16(stencil.line.foot) }
}

// How many cells should have printed, how many of those did, and how many others did.
type Tally { wanted: Int = 0, printed: Int = 0, stray: Int = 0 }

fn tally(paper: Proof, stencil: Stencil, left: Column, right: Column) -> Tally {
  var counts = Tally {}
  for cell in box(stencil, left, right).cells() {
    is_marked = paper.ink.sum(layer => Int(layer[cell])) >= faintest
    coverage = stencil.coverage[stencil.line.offset_of(cell)]
    if coverage >= solid {
      counts.wanted += 1
      if is_marked { counts.printed += 1 }
    } else if coverage == 0 and is_marked {
      counts.stray += 1
    }
  }

  counts
}
