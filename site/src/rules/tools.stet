// What someone can hold over the tray.
import ./grid { Point }
import ./heat
import ./ink
import ./lace
import ./tray { Pigment, Tray }
import ./water
import ./wax

// A tool that's dragged is used once in every `stride` cells. One that `pours` is also used at
// every tick while it's held still.
pub table Tool | radius: F64       | stride: F64 | pours: Bool {
  flame        | heat.flame_radius | 6.0         | true
  water        | water.radius      | 14.0        | true
  ink          | ink.radius        | 6.0         | true
  wax          | wax.radius        | 6.0         | true
  lace         | lace.radius       | 36.0        | false
}

// One use of a tool. Only ink takes notice of the pigment.
pub data Dab { tool: Tool, at: Point, pigment: Pigment = :indigo }

pub fn apply(edit tray: Tray, dab: Dab) {
  match dab.tool {
    :flame => heat.hold_flame(edit tray, dab.at)
    :water => water.pour(edit tray, dab.at)
    :ink => ink.pour(edit tray, dab.at, dab.pigment)
    :wax => wax.pour(edit tray, dab.at)
    :lace => lace.lay(edit tray, dab.at)
  }
}
