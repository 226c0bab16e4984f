import random
import ./grid { Point }
import ./samples { legible_once_inked, melt, middle, old_line, old_memory, one_line, sweep, tend }
import ./water
import ./wax

const new_line = "ask the pleasure"

test "a line that's left alone remembers nothing" {
  var tray = one_line(), memory = old_memory()
  expect tend(edit tray, edit memory, 300) == [] and tray.lead == one_line().lead
}

test "a melted line that cools slowly creeps into its old words" {
  var tray = one_line(), memory = old_memory()
  melt(edit tray, :third)
  expect tend(edit tray, edit memory, 400) == [:whole_line]
  expect legible_once_inked(tray, old_line) == ["lost", "with", "nine", "hands"]
  expect legible_once_inked(tray, new_line) == []
}

test "an old word takes the metal of the new words where it stood, and leaves the rest" {
  var tray = one_line(), memory = old_memory()
  for _ in 0..8 { heat.hold_flame(edit tray, Point { ..middle, x: 530.0 }) }
  expect tend(edit tray, edit memory, 400) == [:some_words]
  expect legible_once_inked(tray, old_line) == ["lost"]
  expect legible_once_inked(tray, new_line) == ["the", "pleasure"]
}

test "a line isn't whole while a word that had surfaced is melted away" {
  set_time_limit(120s)
  var tray = one_line(), memory = old_memory()
  first_word = Point { ..middle, x: 530.0 }
  for _ in 0..8 { heat.hold_flame(edit tray, first_word) }
  expect tend(edit tray, edit memory, 400) == [:some_words]

  for _ in 0..8 { heat.hold_flame(edit tray, first_word) }
  _ = tend(edit tray, edit memory, 40)
  water.pour(edit tray, first_word)
  expect tend(edit tray, edit memory, 150) == []

  for at in sweep(middle.y).filter(at => at.x < 420.0) { heat.hold_flame(edit tray, at) }
  outcomes = tend(edit tray, edit memory, 450)
  expect legible_once_inked(tray, old_line) == ["with", "nine", "hands"]
  expect outcomes == [:some_words]

  melt(edit tray, :third)
  expect tend(edit tray, edit memory, 450) == [:whole_line]
}

// The spots are all along the line's two edges, where the flame keeps a few cells molten.
test "every melted word creeps, wherever the flame rests next, and for however long" {
  set_time_limit(5m)
  var dice = random.new(each(0..16)), tray = one_line(), memory = old_memory()
  melt(edit tray, :third)
  for _ in 0..dice.between(1, 2) {
    away = 55.0 + 12.0 * dice.float()
    at = Point { x: 100.0 + 570.0 * dice.float(), y: middle.y + [-away, away][dice.below(2)] }
    _ = tend(edit tray, edit memory, dice.between(100, 400), flame: at)
  }

  _ = tend(edit tray, edit memory, 600)
  expect legible_once_inked(tray, old_line) == ["lost", "with", "nine", "hands"]
}

test "a seal that was there before the melting doesn't stop a word that the flame rests below" {
  set_time_limit(120s)
  var tray = one_line(), memory = old_memory()
  samples.seal(edit tray, Point { ..middle, x: 670.0 })
  for at in sweep(middle.y).filter(at => at.x < 560.0) { heat.hold_flame(edit tray, at) }
  below = Point { x: each(472.0, 480.0, 490.0, 500.0), y: each(329.0, 331.0, 333.0, 334.0) }
  _ = tend(edit tray, edit memory, 300, flame: below)
  _ = tend(edit tray, edit memory, 600)
  expect legible_once_inked(tray, old_line) == ["lost", "with", "nine", "hands"]
}

test "wax that's poured over all of a molten spot stops its word" {
  var tray = one_line(), memory = old_memory()
  spot = Point { ..middle, x: 620.0 }
  _ = tend(edit tray, edit memory, 8, flame: spot)
  expect memory.is_stirred()
  for aside in [-25.0, 0.0, 25.0] {
    for _ in 0..8 { wax.pour(edit tray, Point { ..spot, x: spot.x + aside }) }
  }

  expect tend(edit tray, edit memory, 450) == [] and not memory.is_stirred()
}

test "water freezes the line as it lies, whether it's molten or creeping" {
  var tray = one_line(), memory = old_memory()
  melt(edit tray, :third)
  is_creeping = each(false, true)
  _ = tend(edit tray, edit memory, if is_creeping { 170 } else { 20 })
  expect memory.is_creeping() == is_creeping and memory.is_stirred() != is_creeping

  as_it_lay = copy tray.lead
  for at in sweep(middle.y) { water.pour(edit tray, at) }
  expect tend(edit tray, edit memory, 300) == [] and tray.lead == as_it_lay
}

test "an old word can't take the metal that's under a seal" {
  var tray = one_line(), memory = old_memory()
  samples.seal(edit tray, middle)
  melt(edit tray, :third)
  expect tend(edit tray, edit memory, 450) == [:fell_short]
  as_cast = one_line().lead.depths
  expect grid.disc(middle, 20.0).all(it => tray.lead.depths[it.cell] == as_cast[it.cell])
}

test "water that lies on a seal doesn't stop the words round it from creeping" {
  var tray = one_line(), memory = old_memory()
  samples.seal(edit tray, middle)
  melt(edit tray, :third)
  _ = tend(edit tray, edit memory, 170)
  for touch in grid.disc(middle, 15.0) { tray.water[touch.cell] = 255 }
  _ = tend(edit tray, edit memory, 12)
  expect memory.words.all(word => word.stage == :creeping)
}

test "quenched metal stays as it lay, long after it has dried, while words creep round it" {
  var tray = one_line(), memory = old_memory()
  melt(edit tray, :third)
  _ = tend(edit tray, edit memory, 10)
  as_it_lay = copy tray.lead.depths
  water.pour(edit tray, Point { ..middle, x: 560.0 })
  expect tend(edit tray, edit memory, 450) == [:fell_short]
  quenched = grid.disc(Point { ..middle, x: 560.0 }, 20.0)
  expect quenched.all(it => tray.lead.depths[it.cell] == as_it_lay[it.cell])
}

// A slab at the right end of the line, where its first word stood.
fn slab(depth: u16) -> Tray {
  var depths = List.filled(grid.area, u16(0))
  for cell in (Patch { left: 500, top: 244, right: 740, bottom: 294 }).cells() {
    depths[cell] = depth
  }

  Tray(depths)
}

test "words that have no metal to melt get theirs from a neighbor" {
  var tray = slab(600), memory = old_memory()
  melt(edit tray, :third)
  expect tend(edit tray, edit memory, 450) == [:whole_line]
  expect legible_once_inked(tray, old_line).size == 4
}

test "too little metal leaves the words unfinished, and none is made up" {
  var tray = slab(100), memory = old_memory()
  melt(edit tray, :third)
  expect tend(edit tray, edit memory, 450) == [:fell_short]
  expect tray.lead.depths.sum(depth => Int(depth)) == 240 * 50 * 100
}
