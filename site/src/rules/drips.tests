import ./clearing { draw_back }
import ./forme { Stencil }
import ./grid { Point }
import ./heat
import ./lead { paper_high }
import ./memory { Memory }
import ./mould { Mould }
import ./physics
import ./samples {
  Hindrance, depths_in, hinder, lead_in, legible_once_inked, melt, old_line, old_memory, recall,
  settle, stencil, tend, tend_until_creeping, two_lines, with_heap,
}
import ./tray { Temper }

// The rows between the third line's band and the fourth line's blocks, and all that's past them.
const gap = Patch { ..grid.inside, top: 306, bottom: 318 }
const past_the_gap = Patch { ..grid.inside, top: 318 }

// The first old word stands at the right, and its plot begins at column 472.
const first_word = Point { x: 560.0, y: 269.0 }

// A line whose first word has a tall accent, which reaches up into the gap.
fn accented(text: Str) -> Stencil {
  var line = stencil(:fourth, text)
  left = line.words[0].left
  for cell in (Patch { left, top: 309, right: u16(left + 12), bottom: 330 }).cells() {
    line.coverage[Line.fourth.offset_of(cell)] = 255
  }

  line
}

// Holds the flame until the lead runs, and lets it go cold with nothing remembered.
fn drip(edit tray: Tray, xs: [F64]) {
  for _ in 0..200 {
    for x in xs { heat.hold_flame(edit tray, Point { x, y: 272.0 }) }
    physics.advance(edit tray)
  }

  samples.pass(edit tray, 500)
}

// Lets a melted line creep, and returns how much lead was in the gap at each tick of that.
fn watch_gap(edit tray: Tray, edit memory: Memory) -> List<Int> {
  tend_until_creeping(edit tray, edit memory)
  var amounts = List<Int>()
  while memory.is_creeping() {
    _ = tend(edit tray, edit memory, 1)
    amounts.push(lead_in(tray, gap))
  }

  amounts
}

test "drips shrink away as old words or the couple's creep, and past the gap only blots go" {
  set_time_limit(120s)
  var tray = two_lines(), memory = Memory(stencil(:third, old_line), each(Temper.recalled, :cast))
  drip(edit tray, [200.0, 384.0, 560.0])
  (dripped, past) = (lead_in(tray, gap), depths_in(tray, past_the_gap))
  expect dripped > 100_000 and past != depths_in(two_lines(), past_the_gap)

  melt(edit tray, :third)
  amounts = watch_gap(edit tray, edit memory)
  expect dripped / 2 < amounts[5] < dripped and amounts == amounts.sorted().reversed()
  expect lead_in(tray, Patch { ..gap, top: 303 }) == 0
  as_cast = depths_in(two_lines(), past_the_gap)
  expect depths_in(tray, past_the_gap)
    == List.filled_by(past.size, i => min(past[i], max(as_cast[i], 700)))
  expect legible_once_inked(tray, old_line).size == 4
}

test "one word clears the drips below its own stretch, and no others" {
  set_time_limit(120s)
  var tray = two_lines(), memory = old_memory()
  drip(edit tray, [384.0, 650.0])
  (own, other) = (Patch { ..gap, left: 472 }, Patch { ..gap, right: 472 })
  others = depths_in(tray, other)
  expect lead_in(tray, own) > 0 and lead_in(tray, other) > 0

  for _ in 0..8 { heat.hold_flame(edit tray, first_word) }
  settle(edit tray, edit memory)
  expect lead_in(tray, own) == 0 and depths_in(tray, other) == others
}

test "drips below the last line go too" {
  set_time_limit(120s)
  var tray = Tray(forme.cast([stencil(:fifth, "the twelfth of June")]))
  for _ in 0..400 {
    for y in [430.0, 470.0] { heat.hold_flame(edit tray, Point { x: 384.0, y }) }
    physics.advance(edit tray)
  }

  foot_of_tray = Patch { ..grid.inside, top: 456 }
  expect lead_in(tray, foot_of_tray) > 100_000
  recall(edit tray, :fifth, old_line)
  expect lead_in(tray, foot_of_tray) == 0
}

// A place for a drip, in the gap below the first word.
const blob = Patch { ..gap, left: 535, right: 575 }

test "a drip stays while it's molten, wet, quenched or sealed" {
  var tray = with_heap(two_lines(), blob.cells(), 300)
  hindrance = each(Hindrance.all)
  hinder(edit tray, blob, hindrance)
  words = stencil(:third, old_line)
  draw_back(edit tray, :third, Mould(words), [words.plot(0)], 1)
  expect depths_in(tray, blob).all(depth => depth == if hindrance == :nothing { 0 } else { 300 })
}

test "a drip that's deep enough to print, or only cools late in the creep, is gone by its end" {
  set_time_limit(120s)
  var tray = with_heap(two_lines(), blob.cells(), 3000), memory = old_memory()
  melt(edit tray, :third)
  tend_until_creeping(edit tray, edit memory)
  for _ in 0..each(0, 160) {
    for cell in blob.cells() { tray.heat[cell] = 400.0 }
    _ = memory.advance(edit tray)
  }

  for cell in blob.cells() { tray.heat[cell] = 0.0 }
  expect lead_in(tray, gap) > 1_000_000
  settle(edit tray, edit memory)
  expect lead_in(tray, gap) == 0 and blots(tray) == 0
}

// How many cells of the third line would print, though they're no part of its old words.
fn blots(tray: Tray) -> Int {
  mould = Mould(stencil(:third, old_line))
  band = Patch { ..grid.inside, top: 230, bottom: 306 }
  band.cells().count(cell => tray.is_raised(cell) and mould.wanted(cell) <= paper_high)
}

// The lead is heaped at one end, so there seems to be room at the other until it has settled.
test "a stretch that's nearly full takes only as much of a drip as leaves no blot" {
  set_time_limit(120s)
  var depths = List.filled(grid.area, u16(0))
  heap = each(u16(1150), 1480)
  for cell in (Patch { left: 400, top: 230, right: 752, bottom: 306 }).cells() {
    depths[cell] = if 472 <= column_of(cell) < 565 { heap } else { 100 }
  }

  var tray = with_heap(Tray(depths), blob.cells(), 3000), memory = old_memory()
  dripped = lead_in(tray, gap)
  for _ in 0..8 { heat.hold_flame(edit tray, first_word) }
  settle(edit tray, edit memory)
  expect blots(tray) == 0 and lead_in(tray, gap) > 0
  expect (lead_in(tray, gap) < dripped) == (heap == 1150)
}

type Origin = cast | recalled | cut_off

test "a letter that reaches up into the gap is left as it was, though a drip lies round it" {
  set_time_limit(120s)
  origin = each(Origin.all)
  tall = accented("Emile and his dear wife")
  var tray = if origin == :cast { two_lines(lower: tall) } else { two_lines() }
  var lower = Memory(tall, :recalled)
  if origin != :cast {
    melt(edit tray, :fourth)
    tend_until_creeping(edit tray, edit lower)
    _ = tend(edit tray, edit lower, if origin == :cut_off { 180 } else { 200 })
    samples.pass(edit tray, 200)
  }

  accent = gap.cells().filter(cell => tray.is_raised(cell))
  expect accent.size > 100 and accent.all(cell => column_of(cell) >= 550)
  before = copy tray
  tray = with_heap(tray, blob.cells().filter(cell => tray.lead.depths[cell] < 900), 900)
  recall(edit tray, :third, old_line)
  expect gap.cells().filter(cell => tray.is_raised(cell)) == accent
  expect accent.all(cell => tray.lead.depths[cell] == before.lead.depths[cell])
  expect depths_in(tray, past_the_gap) == depths_in(before, past_the_gap)
}

// The longest level run in the top outline of the fourth line's lead, on any of these rows.
fn longest_ruled_edge(tray: Tray, rows: [Int]) -> Int {
  var longest = 0, run = 0, last = 0
  for x in 16..752 {
    top = List.filled_by(20, i => 306 + i).first_where(y => tray.lead.depths[cell_at(x, y)] > 30)
    run = if top is some(y) and rows.has(y) {
      if y == last { run + 1 } else { 1 }
    } else {
      0
    }

    last = top else 0
    longest = max(longest, run)
  }

  longest
}

test "a puddle below keeps its own lead, and is rounded where drips ran onto it" {
  set_time_limit(120s)
  var tray = two_lines()
  recall(edit tray, :fourth, "nine were saved")
  samples.pass(edit tray, 200)
  (puddle, flattest) = (lead_in(tray, gap), longest_ruled_edge(tray, [317, 318]))
  drip(edit tray, [120.0, 250.0, 384.0, 520.0, 650.0])
  past = depths_in(tray, past_the_gap)
  expect longest_ruled_edge(tray, [306]) > 20

  recall(edit tray, :third, old_line)
  expect longest_ruled_edge(tray, [306]) == 0 and longest_ruled_edge(tray, [317, 318]) <= flattest
  expect depths_in(tray, past_the_gap) == past
  expect lead_in(tray, gap) >= puddle
}

test "a drip that ran past the gap, where there's no block, is left with a rounded top" {
  set_time_limit(120s)
  var depths = forme.cast([stencil(:third, "ask the pleasure")])
  for cell in (Patch { ..blob, top: 318, bottom: 330 }).cells() { depths[cell] = 300 }
  var tray = with_heap(Tray(depths), blob.cells(), 300)
  for cell in past_the_gap.cells() { tray.tempers[cell] = :loose }
  recall(edit tray, :third, old_line)
  expect lead_in(tray, Patch { ..gap, bottom: 310 }) == 0
  expect 0 < longest_ruled_edge(tray, List.filled_by(13, i => 306 + i)) < 15
}

test "a puddle that had filled its band is given a wavy top" {
  set_time_limit(120s)
  var depths = two_lines().lead.depths
  for cell in (Patch { left: 100, top: 318, right: 668, bottom: 368 }).cells() {
    depths[cell] = 700
  }

  var tray = Tray(depths)
  recall(edit tray, :fourth, "nine were saved")
  expect longest_ruled_edge(tray, [306]) > 40

  recall(edit tray, :third, old_line)
  expect longest_ruled_edge(tray, [306]) == 0
  expect longest_ruled_edge(tray, List.filled_by(13, i => 306 + i)) < 20
}

test "two lines that creep at once leave no drip, and the lower one keeps its letters and its weight" {
  set_time_limit(120s)
  var tray = two_lines(), upper = old_memory()
  var lower = Memory(accented("Emile and his dear wife"), :recalled)
  lower_band = Patch { ..grid.inside, top: 306 }
  weight = lead_in(tray, lower_band)
  drip(edit tray, [250.0, 560.0])
  lag = each(-60, 0, 60)
  for tick in 0..520 {
    if tick == max(-lag, 0) { melt(edit tray, :third) }
    if tick == max(lag, 0) { melt(edit tray, :fourth) }
    physics.advance(edit tray)
    _ = upper.advance(edit tray)
    _ = lower.advance(edit tray)
  }

  expect not upper.is_creeping() and not lower.is_creeping()
  expect lead_in(tray, Patch { ..gap, top: 304, right: 540, bottom: 308 }) == 0
  expect lead_in(tray, lower_band) > weight - weight / 1000
    and legible_once_inked(tray, old_line).size == 4
  expect (Patch { left: 556, top: 309, right: 568, bottom: 318 }).cells()
    .all(cell => tray.is_raised(cell))
}
