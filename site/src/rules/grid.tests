test "a disc is strongest in its middle" {
  touches = disc(Point { x: 100.0, y: 50.0 }, 2.0)
  expect touches.size == 9
  expect touches[4] == Touch { cell: cell_at(100, 50), strength: 1.0 }
  expect touches[5] == Touch { cell: cell_at(101, 50), strength: 0.75 }
}

test "a disc never reaches the wall, wherever its center is" (x: i16, y: i16) {
  expect disc(Point { x: F64(x), y: F64(y) }, 30.0).all(touch => is_inside(touch.cell))
}

test "the wall is as thick on every side" {
  expect is_inside(cell_at(16, 16)) and is_inside(cell_at(751, 495))
  for (x, y) in [(15, 16), (16, 15), (752, 495), (751, 496)] { expect not is_inside(cell_at(x, y)) }
}
