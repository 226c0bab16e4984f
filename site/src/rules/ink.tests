import ./grid { area, cell_at, inside }
import ./samples { middle, one_line, pass }
import ./tools { Dab }
import ./water

test "poured ink seeps beyond where it fell, furthest downhill, and then stops" {
  var tray = one_line()
  pour(edit tray, Point { x: 200.0, y: 100.0 }, :rose)
  expect total_at(tray, cell_at(224, 100)) == 0
  pass(edit tray, 400)
  expect tray.tiles.are_all_asleep()
  expect tray.ink[1][cell_at(224, 100)] > 0
  expect tray.ink[1][cell_at(200, 128)] > tray.ink[1][cell_at(200, 72)]
  expect total_at(tray, cell_at(300, 100)) == 0
  expect tray.ink[0].all(amount => amount == 0) and tray.ink[2].all(amount => amount == 0)
}

test "a stain seeps back down over the edge that the brush left, wherever that edge is" {
  var tray = one_line()
  edge = each(107, 112)
  pour(edit tray, Point { x: 200.0, y: F64(edge) - 20.0 }, :rose)
  pass(edit tray, 400)
  for at in samples.sweep(F64(edge) + 35.0) { tools.apply(edit tray, Dab { tool: :brush, at }) }
  expect total_at(tray, cell_at(200, edge + 1)) == 0
  pass(edit tray, 400)
  expect total_at(tray, cell_at(200, edge + 1)) > 200
}

test "the roller inks all that's raised, and nothing else" {
  var tray = one_line()
  roll(edit tray, inside)
  pass(edit tray, 20)
  for cell in 0..area {
    if tray.lead.depths[cell] == 1000 {
      expect total_at(tray, cell) > 250
    } else {
      expect total_at(tray, cell) == 0
    }
  }
}

test "water rinses ink away, and a flame burns it off" {
  var tray = one_line()
  roll(edit tray, inside)
  expect disc(middle, 15.0).any(touch => total_at(tray, touch.cell) > 0)
  if each(true, false) {
    water.pour(edit tray, middle)
  } else {
    for _ in 0..10 { heat.hold_flame(edit tray, middle) }
  }

  pass(edit tray, 100)
  expect disc(middle, 15.0).all(touch => total_at(tray, touch.cell) == 0)
}
