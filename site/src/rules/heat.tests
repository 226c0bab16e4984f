import ./grid { Patch }
import ./samples { middle, one_line, pass }
import ./water

fn steepest_step(tray: Tray) -> Int {
  depths = tray.lead.depths
  steps = disc(middle, 15.0).map(it => (Int(depths[it.cell]) - depths[it.cell + 1]).abs())
  steps.max() else 0
}

fn lead_in_rows(tray: Tray, top: grid.Row, bottom: u16) -> Int {
  samples.lead_in(tray, Patch { left: 0, top, right: 768, bottom })
}

test "a flicker of flame changes nothing" {
  var tray = one_line()
  hold_flame(edit tray, middle)
  pass(edit tray, 200)
  expect tray.lead == one_line().lead and tray.tiles.are_all_asleep()
}

test "heated letters slump" {
  var tray = one_line()
  expect steepest_step(tray) > 350
  for _ in 0..8 { hold_flame(edit tray, middle) }
  pass(edit tray, 120)
  expect steepest_step(tray) < 50
}

test "under a flame that lingers, lead runs down the tray and not up it" {
  var tray = one_line()
  for _ in 0..200 {
    hold_flame(edit tray, middle)
    pass(edit tray, 1)
  }

  expect lead_in_rows(tray, 306, 512) > 0 and lead_in_rows(tray, 0, 232) == 0
  expect lead_in_rows(tray, 0, 512) == lead_in_rows(one_line(), 0, 512)
}

test "quenched lead freezes as it lies, until it's melted again" {
  var tray = one_line()
  for _ in 0..20 { hold_flame(edit tray, middle) }
  pass(edit tray, 10)
  as_it_lay = copy tray.lead
  water.pour(edit tray, middle)
  pass(edit tray, 200)
  expect tray.lead == as_it_lay and tray.tiles.are_all_asleep()

  for _ in 0..20 { hold_flame(edit tray, middle) }
  pass(edit tray, 10)
  expect tray.lead != as_it_lay
}
