import ./samples { one_line, pass }
import ./tools { Dab }

fn seats(tray: Tray) -> List<Cell> { grid.inside.cells().filter(cell => tray.grains[cell] > 0) }

fn thrown_at(at: Point) -> Tray {
  var tray = one_line()
  for _ in 0..30 {
    throw(edit tray, at)
    pass(edit tray, 1)
  }

  tray
}

test "rice slides down, and piles up on the edge of a line" {
  var tray = thrown_at(Point { x: 384.0, y: 100.0 })
  thrown = seats(tray).size
  pass(edit tray, 120)
  rows = seats(tray).map(row_of)
  expect tray.tiles.are_all_asleep() and rows.size == thrown

  // The line's blocks begin at row 244, and a pile is widest at its foot.
  expect rows.max() == 242
  expect rows.count(row => row == 242) > rows.count(row => row == 226) > 0
  expect disc(Point { x: 384.0, y: 120.0 }, 70.0).all(it => tray.rice[it.cell] == 0)
}

test "a flame burns a pile away, and the brush sweeps one up" {
  corner = Point { x: 16.0, y: 496.0 }
  var tray = thrown_at(corner)
  pass(edit tray, 60)
  expect seats(tray).size > 5
  tool = each(tools.Tool.flame, :brush)
  for i in 0..40 {
    tools.apply(edit tray, Dab { tool, at: Point { ..corner, x: 2.0 * F64(i) } })
    pass(edit tray, 1)
  }

  expect seats(tray) == [] and tray.rice.all(thickness => thickness == 0)
}
