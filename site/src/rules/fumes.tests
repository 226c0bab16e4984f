import ./heat
import ./samples { middle, one_line, pass }
import ./water

test "water steams on hot lead, and not on cold" {
  var tray = one_line()
  is_hot = each(true, false)
  if is_hot {
    for _ in 0..10 { heat.hold_flame(edit tray, middle) }
  }

  water.pour(edit tray, middle)
  pass(edit tray, 1)
  expect rising_from(tray).any(fume => fume.kind == :steam) == is_hot
  pass(edit tray, 1)
  expect rising_from(tray) == []
}
