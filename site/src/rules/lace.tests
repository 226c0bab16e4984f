import ./ink
import ./press
import ./samples { middle, one_line, pass }
import ./water

// A strand runs down the tray from well above the line, and across it.
fn laced() -> Tray {
  var tray = one_line()
  for i in 0..7 { lay(edit tray, Point { ..middle, y: 65.0 + 34.0 * F64(i) }) }

  tray
}

fn light_the_end(edit tray: Tray) {
  for _ in 0..6 { heat.hold_flame(edit tray, Point { ..middle, y: 50.0 }) }
}

test "lace carries a flame to type that the flame never touched, and burns away" {
  var tray = laced()
  light_the_end(edit tray)
  pass(edit tray, 30)
  expect tray.lead == one_line().lead
  pass(edit tray, 225)
  expect disc(middle, 15.0).count(it => heat.is_molten(tray, it.cell)) > 500
  expect tray.lace.all(thread => thread == 0)
}

test "water or wax stops the flame on its way" {
  var tray = laced()
  is_wet = each(true, false)
  firebreak = Point { ..middle, y: 160.0 }
  if not is_wet { samples.seal(edit tray, firebreak) }
  light_the_end(edit tray)
  for _ in 0..6 {
    if is_wet { water.pour(edit tray, firebreak) }
    pass(edit tray, 50)
  }

  expect tray.lead == one_line().lead and tray.embers.all(ember => ember == 0)
}

test "inked lace prints its pattern" {
  var tray = Tray(List.filled(grid.area, u16(0)))
  lay(edit tray, Point { x: 100.0, y: 100.0 })
  ink.pour(edit tray, Point { x: 100.0, y: 100.0 }, :rose)
  print = press.pull(tray).ink[1]
  expect print[grid.cell_at(667, 100)] == 0 and print[grid.cell_at(664, 100)] == 255
}
