// What the tests of several rules start from, and the steps that they share.
import time { Date }
import ./forme { Line, Stencil, Word }
import ./grid { Cell, Column, Patch, Point, cell_at, width }
import ./invitation { Invitation, Seed }
import ./heat
import ./ink
import ./memory { Memory, Outcome }
import ./physics
import ./press { Proof }
import ./reading { is_legible }
import ./tray { Tray }
import ./wax

pub fn invitation(seed: Seed) -> Invitation {
  Invitation { first: "Nora", second: "Elias", date: Date { year: 2027, month: 6, day: 12 }, seed }
}

const letter_width = 16

// Sets a centered line in a typeface that needs no browser. A letter is a stem with a bar for each
// of five of its bits, so different words have different shapes, and none is its own mirror image.
pub fn stencil(line: Line, text: Str) -> Stencil {
  left = (width - text.size * letter_width) / 2
  edges: List<Column> = List.filled_by(text.size + 1, i => left + i * letter_width)
  var coverage = List.filled((line.bottom - line.top) * width, u8(0))
  for i, letter in text.bytes {
    if letter == ' ' { continue }
    for y in 0..20 {
      has_bar = (letter >> (y / 4)) & 1 == 1
      for x in 2..if has_bar { 12 } else { 5 } {
        coverage[line.offset_of(cell_at(edges[i] + x, line.baseline - 20 + y))] = 255
      }
    }
  }

  var words = List<Word>(), start = 0
  for word in text.split(' ') {
    words.push(Word { text: word, left: edges[start], right: edges[start + word.size] })
    start += word.size + 1
  }

  Stencil { line, words, edges, coverage }
}

// A tray that has just one line of type, and the middle of that line.
pub fn one_line() -> Tray { Tray(forme.cast([stencil(:third, "ask the pleasure")])) }
pub const middle = Point { x: 384.0, y: 269.0 }

// The same, with another line below it.
pub fn two_lines(lower: Stencil = stencil(:fourth, "at their wedding")) -> Tray {
  Tray(forme.cast([stencil(:third, "ask the pleasure"), lower]))
}

// Makes these cells this deep in loose lead, as if it had run there.
pub fn with_heap(tray: Tray, cells: [Cell], depth: u16) -> Tray {
  var depths = tray.lead.depths
  for cell in cells { depths[cell] = depth }
  var heaped = Tray(depths)
  heaped.own_lead = tray.own_lead
  heaped.tempers = tray.tempers
  for cell in cells { heaped.tempers[cell] = :loose }
  heaped
}

// What may keep a creep from taking or rounding some lead.
pub type Hindrance = nothing | molten | wet | quenched | sealed

pub fn hinder(edit tray: Tray, patch: Patch, hindrance: Hindrance) {
  for cell in patch.cells() {
    match hindrance {
      :nothing => {}
      :molten => tray.heat[cell] = 327.0
      :wet => tray.water[cell] = 1
      :quenched => tray.tempers[cell] = :quenched
      :sealed => tray.wax[cell] = 1
    }
  }
}

pub fn depths_in(tray: Tray, patch: Patch) -> List<u16> {
  patch.cells().map(cell => tray.lead.depths[cell])
}

pub fn lead_in(tray: Tray, patch: Patch) -> Int { depths_in(tray, patch).sum(depth => Int(depth)) }

// What the third line remembers, unless a test needs other words.
pub const old_line = "lost with nine hands"
pub fn old_memory() -> Memory { Memory(stencil(:third, old_line), :recalled) }

pub fn pass(edit tray: Tray, ticks: Int) {
  for _ in 0..ticks { physics.advance(edit tray) }
}

// The places that a tool passes over as it crosses the tray.
pub fn sweep(y: F64) -> List<Point> { List.filled_by(128, i => Point { x: 6.0 * F64(i), y }) }

// The words of `text` that can be read on a proof's third line.
pub fn legible_on(paper: Proof, text: Str) -> List<Text> {
  line = stencil(:third, text)
  line.words.filter(word => is_legible(paper, line, word)).map(word => word.text)
}

// The same, on a proof that's pulled once the whole tray has been inked.
pub fn legible_once_inked(take tray: Tray, text: Str) -> List<Text> {
  ink.roll(edit tray, grid.inside)
  legible_on(press.pull(tray), text)
}

pub fn seal(edit tray: Tray, at: Point) {
  for _ in 0..8 { wax.pour(edit tray, at) }
  pass(edit tray, 130)
}

// Draws the flame along the middle of a line's letters.
pub fn melt(edit tray: Tray, line: Line) {
  for at in sweep(F64(line.baseline - 10)) { heat.hold_flame(edit tray, at) }
}

// Lets time pass for a line that remembers, with the flame held on a spot if there is one. Returns
// how each creep ended in that time.
pub fn tend(
  edit tray: Tray,
  edit memory: Memory,
  ticks: Int,
  flame: Point? = none,
) -> List<Outcome> {
  var outcomes = List<Outcome>()
  for _ in 0..ticks {
    if flame is some(at) { heat.hold_flame(edit tray, at) }
    physics.advance(edit tray)
    if memory.advance(edit tray) is some(outcome) { outcomes.push(outcome) }
  }

  outcomes
}

pub fn tend_until_creeping(edit tray: Tray, edit memory: Memory) {
  while not memory.is_creeping() { _ = tend(edit tray, edit memory, 1) }
}

// Lets the line notice any melting, and waits until none of its words is stirred or creeping.
pub fn settle(edit tray: Tray, edit memory: Memory) {
  _ = tend(edit tray, edit memory, 6)
  while memory.is_stirred() or memory.is_creeping() { _ = tend(edit tray, edit memory, 1) }
}

// Melts all of a line, and lets it creep into these words.
pub fn recall(edit tray: Tray, line: Line, text: Str) {
  var memory = Memory(stencil(line, text), :recalled)
  melt(edit tray, line)
  settle(edit tray, edit memory)
}
