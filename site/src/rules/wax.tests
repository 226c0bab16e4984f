import ./heat
import ./ink
import ./lace
import ./rice
import ./samples { legible_once_inked, middle, one_line, pass, seal }
import ./water

test "sealed type takes no ink, and doesn't print" {
  var tray = one_line()
  seal(edit tray, Point { ..middle, x: 490.0 })
  ink.pour(edit tray, Point { ..middle, x: 490.0 }, :rose)
  expect tray.ink[1].all(amount => amount == 0)
  expect legible_once_inked(tray, "ask the pleasure") == ["the", "pleasure"]
}

test "water can't rinse the ink that's under a seal" {
  var tray = one_line()
  ink.roll(edit tray, grid.inside)
  seal(edit tray, middle)
  before = disc(middle, 20.0).map(it => ink.total_at(tray, it.cell))
  water.pour(edit tray, middle)
  pass(edit tray, 100)
  expect disc(middle, 20.0).map(it => ink.total_at(tray, it.cell)) == before
}

test "water on a warm seal sets the wax, and doesn't quench the lead under it" {
  var tray = one_line()
  for _ in 0..8 { heat.hold_flame(edit tray, middle) }
  pass(edit tray, 400)
  for _ in 0..8 { pour(edit tray, middle) }
  water.pour(edit tray, middle)
  pass(edit tray, 5)
  expect disc(middle, 20.0).all(it => tray.heat[it.cell] == 0.0)
  expect disc(middle, 20.0).count(it => tray.tempers[it.cell] == :quenched) == 0
}

test "rice that's thrown at a seal doesn't end up under it" {
  var tray = one_line()
  seal(edit tray, middle)
  for _ in 0..30 {
    rice.throw(edit tray, middle)
    pass(edit tray, 1)
  }

  seats = grid.inside.cells().filter(cell => tray.grains[cell] > 0)
  expect seats.size > 20
  expect seats.count(cell => tray.is_sealed(cell)) == 0
}

test "lace that's laid across a seal doesn't end up under it" {
  var tray = one_line()
  seal(edit tray, middle)
  lace.lay(edit tray, Point { ..middle, x: 414.0 })
  threads = grid.inside.cells().filter(cell => tray.lace[cell] > 0)
  expect threads.size > 100
  expect threads.count(cell => tray.is_sealed(cell)) == 0
}

test "a seal outlasts a pass of the flame, but not one that lingers" {
  var tray = one_line()
  seal(edit tray, middle)
  ticks = each(15, 180)
  for _ in 0..ticks {
    heat.hold_flame(edit tray, middle)
    pass(edit tray, 1)
  }

  as_cast = one_line().lead.depths
  is_whole = disc(middle, 15.0).all(it => tray.lead.depths[it.cell] == as_cast[it.cell])
  expect is_whole == (ticks == 15)
}
