import random
import ./forme { Line }
import ./lace
import ./physics
import ./samples { middle, one_line, stencil }
import ./shop { Shop }
import ./tools { Dab }
import ./wax

fn quenched_cells(tray: Tray) -> Int { tray.tempers.count(temper => temper == :quenched) }

test "water quenches the warm lead that it seeps onto, outside the dab" {
  set_time_limit(120s)
  texts: List<Text> = ["ask the pleasure of you", "a ship is lost at sea"]
  var shop = Shop(texts.map(text => Line.all.map(line => stencil(line, text))), [])
  for tick in 0..120 {
    shop.apply(Dab { tool: :flame, at: Point { x: 264.0 + 2.0 * F64(tick), y: 169.0 } })
    _ = shop.advance()
  }

  shop.apply(Dab { tool: :water, at: Point { x: 384.0, y: 169.0 } })
  expect quenched_cells(shop.tray) == 6897
  for _ in 0..60 { _ = shop.advance() }
  expect quenched_cells(shop.tray) == 9724
}

fn is_wet_and_warm_from_melting(tray: Tray, cell: Cell) -> Bool {
  has_melted = tray.tempers[cell] == :loose and tray.lead.depths[cell] > 0
  has_melted and tray.heat[cell] > 0.0 and tray.water[cell] > 0
}

// This reaches what the claims leave out, which is how soon it happens, and lead near lace.
test "a tick after water reaches warm, melted lead, it's quenched as it lay, unless it's sealed" {
  set_time_limit(120s)
  var dice = random.new(each(0..4)), tray = one_line()
  samples.melt(edit tray, :third)
  samples.pass(edit tray, dice.between(5, 60))
  at = Point { x: 350.0 + 60.0 * dice.float(), y: 230.0 + 40.0 * dice.float() }
  for _ in 0..8 { wax.pour(edit tray, Point { ..middle, x: at.x + 60.0 }) }
  lace.lay(edit tray, Point { ..middle, x: at.x - 60.0 })
  pour(edit tray, at)

  nearby = disc(at, 2.0 * radius).map(touch => touch.cell)
  var seeped_onto = 0
  for _ in 0..30 {
    reached = nearby
      .filter(cell => is_wet_and_warm_from_melting(tray, cell))
      .map(cell => (cell, tray.lead.depths[cell], tray.wax[cell] > 0))
    physics.advance(edit tray)
    for (cell, depth, was_sealed) in reached {
      expect tray.lead.depths[cell] == depth
      if was_sealed {
        expect tray.tempers[cell] == :loose
      } else if tray.wax[cell] == 0 {
        expect tray.tempers[cell] == :quenched
        seeped_onto += 1
      }
    }
  }

  expect seeped_onto > 100
}
