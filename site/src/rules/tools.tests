import ./samples { middle, one_line }

test "the brush takes off everything but the lead" {
  var tray = one_line()
  for tool in [Tool.ink, :lace, :wax, :brush] { apply(edit tray, Dab { tool, at: middle }) }
  clean = one_line()
  expect tray.ink == clean.ink and tray.lace == clean.lace and tray.wax == clean.wax
  expect tray.lead == clean.lead
}
