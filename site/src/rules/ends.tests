import random
import ./forme { Stencil }
import ./grid { Point }
import ./memory { Memory }
import ./samples { Hindrance, hinder, old_line, recall, settle, stencil, tend }

// The longest run down any border between plots that has melted lead on one side of it, and bare
// iron on the other.
fn longest_ruled_end(tray: Tray, words: Stencil) -> Int {
  var longest = 0
  for index in 1..words.words.size {
    end = Int(words.plot(index).right)
    for (near, far) in [(end - 1, end), (end, end - 1)] {
      var run = 0
      for y in words.line.top..words.line.bottom {
        cell = cell_at(near, y)
        is_puddle = tray.lead.depths[cell] > 50 and tray.tempers[cell] != :cast
        run = if is_puddle and tray.lead.depths[cell_at(far, y)] == 0 { run + 1 } else { 0 }
        longest = max(longest, run)
      }
    }
  }

  longest
}

// A word's neighbors may be type as it was cast, another job's puddle, or a word that has just
// crept.
test "no puddle ends in a ruled edge, whichever words creep, and in whatever order" {
  set_time_limit(5m)
  seed = each(0..10)
  (line, is_over_puddle) = (Line.all[seed % 5], seed >= 5)
  var dice = random.new(seed), tray = Tray(forme.cast([stencil(line, "ask the pleasure of your")]))
  if is_over_puddle { recall(edit tray, line, "a ship went down at sea") }

  words = stencil(line, "seven sailors never landed")
  var memory = Memory(words, :recalled), order = List.filled_by(4, index => index)
  dice.shuffle(edit order)
  for index in order[..3] {
    word = words.words[index]
    x = 768.0 - F64(word.left + word.right) / 2.0
    at = Point { x, y: F64(line.baseline - 10) }
    _ = tend(edit tray, edit memory, dice.between(10, 120), flame: at)
    settle(edit tray, edit memory)
    expect longest_ruled_end(tray, words) <= 4
  }
}

test "a stretch that's too full to draw back from its ends makes no blot by trying" {
  set_time_limit(120s)
  words = stencil(:third, old_line)
  plot = words.plot(1)
  var depths = List.filled(grid.area, u16(0))
  depth = each(u16(460), 500, 540)
  for cell in plot.cells() { depths[cell] = depth }

  // The words on each side have cold lead enough that they don't follow.
  for index in [0, 2] {
    for cell in words.plot(index).cells() { depths[cell] = 340 }
  }

  var tray = Tray(depths), memory = Memory(words, :recalled)
  for cell in plot.cells() { heat.warm(edit tray, cell, 340.0) }
  settle(edit tray, edit memory)
  mould = Mould(words)
  expect plot.cells().all(cell => tray.is_raised(cell) == (mould.wanted(cell) > lead.paper_high))
}

test "melted lead beyond an end is given a lip, unless it's molten, wet, quenched or sealed" {
  words = stencil(:third, old_line)
  plot = words.plot(0)
  var tray = Tray(List.filled(grid.area, u16(300))), mould = Mould(words)
  hindrance = each(Hindrance.all)
  for cell in words.plot(1).cells() { tray.tempers[cell] = :loose }
  hinder(edit tray, words.plot(1), hindrance)

  end = End { beyond: plot.left - 1, inward: 1, is_next_stirred: false }
  round(edit mould, tray, :third, [plot], [end])
  expect (mould.wanted(cell_at(plot.left, 288)) > 0) == (hindrance == :nothing)
}
