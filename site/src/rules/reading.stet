// Decides which words someone could read on a proof, by holding the marks on the paper up to
// the words that each line might have printed. It never looks at the tray.
import ./forme { Forme, Line, Stencil, Word }
import ./grid { Column, Patch }
import ./press { Proof }
import ./story { WordId }

// Less ink than this is too faint to read.
const faintest = 40

// A cell should print if a letter covers this much of it.
const solid = 200

// `lines` has the words that can be read, for each line that has any. `old_lines` are the old jobs'
// lines that are there in full, and `found` are the words that the proof counts as having shown.
pub data Transcript { lines: List<Text> = [], old_lines: List<Text> = [], found: List<WordId> = [] }

// The first job is the couple's, and `begun` has each job that has started to creep out of a line.
pub fn transcribe(paper: Proof, jobs: [Forme], begun: Set<(Int, Line)>) -> Transcript {
  var transcript = Transcript {}
  for line in Line.all {
    // Two jobs may have the same word in the same place, and it isn't credited to one that the line
    // hasn't come to yet.
    attempts = List
      .filled_by(jobs.size, job => job)
      .filter(job => job == 0 or begun.has((job, line)))
      .map(job => attempt(paper, job, jobs[job][Int(line)]))
    best = best_of(attempts.flat_map(it => it.guesses))
    transcript.found.append(attempts.flat_map(it => it.whole_line) + best.map(guess => guess.id))

    words = in_reading_order(best)
    if words.is_empty() { continue }
    transcript.lines.push(text_of(words))
    for stencils in jobs[1..] {
      stencil = stencils[Int(line)]
      if has_all_of(stencil, words) { transcript.old_lines.push(text_of(stencil.words)) }
    }
  }

  transcript
}

pub fn ids_of(job: Int, stencil: Stencil) -> List<WordId> {
  List.filled_by(stencil.words.size, index => WordId { job, line: Int(stencil.line), index })
}

fn text_of(words: [Word]) -> Text { words.map(word => word.text).join(" ") }

// A word that some marks on a proof could be, and how well it fits them.
type Guess { id: WordId, word: Word, fit: Int }

// An attempt to read one line of a proof as one job's. If no word that can be printed is missing,
// `whole_line` has them all, and otherwise it's empty. So a word that no proof could show, or tell
// from another job's, is found with the rest of its line, or the story could never be finished.
type Attempt { guesses: List<Guess>, whole_line: List<WordId> }

fn attempt(paper: Proof, job: Int, stencil: Stencil) -> Attempt {
  ids = ids_of(job, stencil)
  var guesses = List<Guess>(), is_whole = true
  for index, word in stencil.words {
    if is_legible(paper, stencil, word) {
      guesses.push(Guess { id: ids[index], word, fit: fit(paper, stencil, word) })
    } else if can_be_printed(stencil, word) {
      is_whole = false
    }
  }

  Attempt { guesses, whole_line: if is_whole { ids } else { [] } }
}

// The same marks may pass for two jobs' words, as the start of "after" does for "at".
fn best_of(guesses: [Guess]) -> List<Guess> {
  guesses.filter(guess => not guesses.any(other => other.beats(guess)))
}

fn Guess.beats(self, other: Guess) -> Bool {
  @word.shares_place_with(other.word) and @word.text != other.word.text and @fit > other.fit
}

// Where several guesses are left in one place, only the earliest job's word is listed.
fn in_reading_order(guesses: [Guess]) -> List<Word> {
  var words = List<Word>()
  for guess in guesses {
    if not words.any(word => word.shares_place_with(guess.word)) { words.push(guess.word) }
  }

  words.sorted_by(word => word.left)
}

// A word is legible if nearly all of it printed, with no letter missing, and little else did there.
pub fn is_legible(paper: Proof, stencil: Stencil, word: Word) -> Bool {
  edges = stencil.edges.filter(edge => word.left <= edge <= word.right)
  for i in 1..edges.size {
    letter = tally(paper, stencil, edges[i - 1], edges[i])
    if letter.printed * 2 < letter.wanted { return false }
  }

  whole = tally(paper, stencil, word.left, word.right)
  whole.printed * 100 > whole.wanted * 85 and whole.stray * 100 < whole.wanted * 35
}

// How many marked cells the word accounts for, less the cells where it's at odds with the paper.
fn fit(paper: Proof, stencil: Stencil, word: Word) -> Int {
  Tally { wanted, printed, stray } = tally(paper, stencil, word.left, word.right)
  printed - (wanted - printed) - stray
}

// Whether the words that were read on one line of a proof make up all of this stencil.
fn has_all_of(stencil: Stencil, legible: [Word]) -> Bool {
  stencil.words.all(word => {
    legible.any(other => other.text == word.text and other.shares_place_with(word))
      or not can_be_printed(stencil, word)
  })
}

// Some words have nothing solid to print, such as a blank Braille cell, or a dot in tiny type.
fn can_be_printed(stencil: Stencil, word: Word) -> Bool {
  cells = box(stencil, word.left, word.right).cells()
  cells.any(cell => stencil.coverage[stencil.line.offset_of(cell)] >= solid)
}

fn box(stencil: Stencil, left: Column, right: Column) -> Patch {
  Patch { left, top: stencil.line.head, right: u16(right), bottom: u16(stencil.line.foot) }
}

// How many cells should have printed, how many of those did, and how many others did.
type Tally { wanted: Int = 0, printed: Int = 0, stray: Int = 0 }

fn tally(paper: Proof, stencil: Stencil, left: Column, right: Column) -> Tally {
  var counts = Tally {}
  for cell in box(stencil, left, right).cells() {
    is_marked = paper.ink.sum(layer => Int(layer[cell])) >= faintest
    coverage = stencil.coverage[stencil.line.offset_of(cell)]
    if coverage >= solid {
      counts.wanted += 1
      if is_marked { counts.printed += 1 }
    } else if coverage == 0 and is_marked {
      counts.stray += 1
    }
  }

  counts
}
