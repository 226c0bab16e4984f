import random
import ./clearing { draw_back }
import ./grid { Patch, Point }
import ./memory { Memory }
import ./mould { Mould }
import ./samples {
  Hindrance, depths_in, hinder, old_line, old_memory, recall, settle, stencil, tend, two_lines,
  with_heap,
}
import ./tray { Tray }

const lower_band = Patch { ..grid.inside, top: 306, bottom: 380 }

fn raised_in(tray: Tray, patch: Patch) -> List<grid.Cell> {
  patch.cells().filter(cell => tray.is_raised(cell))
}

test "wherever the flame lingers on a line, the one below prints nothing but its own letters" {
  set_time_limit(5m)
  seed = each(0..10)
  var dice = random.new(seed), tray = two_lines()
  if seed % 2 == 1 { recall(edit tray, :fourth, "nine were saved") }
  letters = Set.of(raised_in(tray, lower_band))
  before = copy tray

  var memory = old_memory()
  for _ in 0..2 {
    at = Point { x: 100.0 + 570.0 * dice.float(), y: 262.0 + 12.0 * dice.float() }
    _ = tend(edit tray, edit memory, dice.between(200, 450), flame: at)
  }

  settle(edit tray, edit memory)
  expect raised_in(tray, lower_band).filter(cell => not letters.has(cell)) == []

  // A drip's heat can melt the letter that it lands on, but any other is just as it was.
  expect letters.all(
    cell => tray.tempers[cell] == :loose or tray.lead.depths[cell] == before.lead.depths[cell]
  )
}

// A place on the fourth line's blocks, below the first old word.
const dash = Patch { left: 560, top: 318, right: 580, bottom: 324 }

// Does the clearing of the last tick of the first old word's creep.
fn clear_at_once(edit tray: Tray) {
  words = stencil(:third, old_line)
  draw_back(edit tray, :third, Mould(words), [words.plot(0)], 0)
}

test "a deep stray goes in the creep's last tick, unless it's molten, wet, quenched or sealed" {
  var tray = with_heap(two_lines(), dash.cells(), 3000)
  hindrance = each(Hindrance.all)
  hinder(edit tray, dash, hindrance)
  letters = raised_in(tray, Patch { ..grid.inside, bottom: 306 })
  clear_at_once(edit tray)
  expect depths_in(tray, dash).all(depth => depth == if hindrance == :nothing { 700 } else { 3000 })
  expect raised_in(tray, Patch { ..grid.inside, bottom: 306 }) == letters
}

test "letters that a stray has buried come out of it as they were, whether cast or recalled" {
  set_time_limit(120s)
  var clean = two_lines()
  if each(false, true) { recall(edit clean, :fourth, "nine were saved") }
  buried = Patch { left: 440, top: 318, right: 500, bottom: 345 }
  letters = raised_in(clean, buried)
  var tray = with_heap(clean, buried.cells(), 1100)
  clear_at_once(edit tray)
  expect letters.size > 100 and raised_in(tray, buried) == letters
  expect letters.all(cell => tray.lead.depths[cell] == clean.lead.depths[cell])
}

test "a stretch takes a stray only until it's so full that any more could print" {
  set_time_limit(120s)
  heap = Patch { ..dash, right: 660, bottom: 368 }
  var tray = with_heap(two_lines(), heap.cells(), 5000)
  var memory = old_memory()
  _ = tend(edit tray, edit memory, 8, flame: Point { x: 560.0, y: 269.0 })
  settle(edit tray, edit memory)
  expect raised_in(tray, heap).size > 0

  mould = Mould(stencil(:third, old_line))
  plot = stencil(:third, old_line).plot(0)
  spare = plot.cells().filter(cell => mould.wanted(cell) <= paper_high)
  deepest = spare.map(cell => tray.lead.depths[cell]).max() else panic("there's a puddle")
  expect 640 < deepest <= paper_high
}

const own_band = Patch { ..grid.inside, top: 230, bottom: 306 }

// The flame reaches a few cells past an end of the second old word's plot, which is too few to
// stir the next word. The bar that it melts lies on a blank block, a letter or an old puddle.
test "whichever end of a stretch the flame spills over, nothing but letters prints there" {
  set_time_limit(5m)
  seed = each(0..12)
  var dice = random.new(seed), tray = two_lines()
  if seed % 3 == 0 { recall(edit tray, :third, "a ship went down at sea") }
  words = stencil(:third, "lost mariners at sea")
  plot = words.plot(1)
  inset = 38.0 + 4.0 * dice.float()
  x = if seed % 2 == 0 { F64(plot.left) + inset } else { F64(plot.right) - inset }

  var memory = Memory(words, :recalled), letters = Set.of(raised_in(tray, own_band))
  _ = tend(edit tray, edit memory, 400, flame: Point { x, y: 255.0 + 25.0 * dice.float() })
  settle(edit tray, edit memory)

  mould = Mould(words)
  for cell in own_band.cells() {
    if mould.wanted(cell) > paper_high { letters.add(cell) }
  }

  expect raised_in(tray, own_band)
      .filter(cell => not grid.disc(grid.point_of(cell), 3.0).any(it => letters.has(it.cell)))
    == []
}

// The first old word's plot ends at column 472, so these lie beside it and on the line below.
test "a heap is cleared off the letters under it, but one that has slumped keeps its lead" {
  line = each(Line.third, :fourth)
  bar = Patch { left: 440, top: line.head, right: 472, bottom: u16(line.foot) }
  letters = raised_in(two_lines(), bar)
  expect letters.size > 100

  var buried = with_heap(two_lines(), bar.cells(), 1100)
  clear_at_once(edit buried)
  expect raised_in(buried, bar) == letters

  var slumped = with_heap(two_lines(), bar.cells(), 900)
  clear_at_once(edit slumped)
  for cell in bar.cells() {
    is_close = letters.any(other => grid.point_of(cell).distance_to(grid.point_of(other)) <= 2.0)
    if is_close { expect slumped.lead.depths[cell] == 900 }
  }

  expect raised_in(slumped, Patch { ..bar, bottom: u16(line.head + 12) }) == []
}
