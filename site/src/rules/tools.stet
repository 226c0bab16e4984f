// What someone can hold over the tray.
import ./grid { Point, disc }
import ./heat
import ./ink
import ./lace
import ./rice
import ./stillness { is_untouched, stays_put }
import ./tray { Pigment, Tray }
import ./water
import ./wax

// A tool that's dragged is used once in every `stride` cells. One that `pours` is also used at
// every tick while it's held still.
pub table Tool | radius: F64       | stride: F64 | pours: Bool {
  flame        | heat.flame_radius | 6.0         | true
  water        | water.radius      | 14.0        | true
  ink          | ink.radius        | 6.0         | true
  wax          | wax.radius        | 6.0         | true
  lace         | lace.radius       | 36.0        | false
  rice         | rice.radius       | 14.0        | true
  brush        | 36.0              | 10.0        | true
}

// One use of a tool. Only ink takes notice of the pigment.
pub data Dab { tool: Tool, at: Point, pigment: Pigment = :indigo }

pub fn apply(edit tray: Tray, dab: Dab) {
  claim identical(tray.lead, old tray.lead)
  claim if dab.tool is :water | :ink | :wax | :rice { stays_put(old tray, tray) }

  // Only the brush reaches what's under wax.
  claim every cell in 0..grid.area {
    if dab.tool != :brush and old tray.wax[cell] > 0 { is_untouched(old tray, tray, cell) }
  }

  match dab.tool {
    :flame => heat.hold_flame(edit tray, dab.at)
    :water => water.pour(edit tray, dab.at)
    :ink => ink.pour(edit tray, dab.at, dab.pigment)
    :wax => wax.pour(edit tray, dab.at)
    :lace => lace.lay(edit tray, dab.at)
    :rice => rice.throw(edit tray, dab.at)
    :brush => brush(edit tray, dab.at)
  }
}

fn brush(edit tray: Tray, at: Point) {
  for touch in disc(at, Tool.brush.radius) {
    cell = touch.cell
    if tray.grains[cell] > 0 { rice.remove(edit tray, cell) }
    ink.thin(edit tray, cell, 255)
    tray.wax[cell] = 0
    tray.lace[cell] = 0
    tray.embers[cell] = 0
    tray.tiles.wake(cell)
  }
}
