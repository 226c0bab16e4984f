import ../rules/ink
import ../rules/samples

fn darkest_part(pixels: [u8], cell: Cell) -> u8 { pixels[4 * cell..4 * cell + 3].min() else 0 }

test "the wash spreads as it blooms, but can never be mistaken for the print" {
  set_time_limit(120s)
  var tray = samples.one_line()
  ink.roll(edit tray, grid.inside)
  print = press.pull(tray)
  sheet = Watercolor(print)
  (wet, dry) = (sheet.front(0.0), sheet.front(1.0))
  var tinted_when_wet = 0, tinted_when_dry = 0
  for cell in 0..area {
    expect (darkest_part(dry, cell) < 150) == print.ink.any(layer => layer[cell] > 0)
    if darkest_part(wet, cell) < 222 { tinted_when_wet += 1 }
    if darkest_part(dry, cell) < 222 { tinted_when_dry += 1 }
  }

  expect tinted_when_dry > 3 * tinted_when_wet
}
