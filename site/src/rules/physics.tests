import random
import ./grid { Point }
import ./samples { one_line }
import ./tools { Dab, Tool }

fn come_to_rest(edit tray: Tray) {
  for _ in 0..1500 {
    if tray.tiles.are_all_asleep() { return }
    advance(edit tray)
  }

  panic("the tray never came to rest")
}

// How many cells would change if every one of them had a turn, with no regard to the tiles.
fn restless_cells(tray: Tray) -> Int {
  var later = copy tray
  for cell in 0..grid.area { advance_cell(edit later, cell) }
  grid.inside.cells().count(cell => contents(later, cell) != contents(tray, cell))
}

fn contents(tray: Tray, cell: Cell) -> [u16; 6] {
  [
    tray.lead.depths[cell],
    tray.wax[cell],
    ink.total_at(tray, cell),
    tray.water[cell],
    tray.lace[cell],
    tray.grains[cell],
  ]
}

test "a tray only falls asleep once nothing in it could move" {
  set_time_limit(120s)
  var dice = random.new(each(0..8)), tray = one_line()
  last = Tool.all[each(0..7)]
  for tool in [Tool.ink, :rice, last] {
    at = Point { x: 340.0 + 50.0 * dice.float(), y: 190.0 + 50.0 * dice.float() }
    for _ in 0..30 {
      tools.apply(edit tray, Dab { tool, at })
      advance(edit tray)
    }

    come_to_rest(edit tray)
  }

  expect restless_cells(tray) == 0
}
