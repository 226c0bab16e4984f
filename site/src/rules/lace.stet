// Lace is laid as a chain of rosettes. It burns like a fuse, hotly enough to melt the type under
// it.
import ./grid { Cell, Point, disc, is_inside, point_of, width }
import ./heat
import ./stillness { are_near, stays_put }
import ./tray { Tray }

pub const radius = 22.0

const kindling_heat = 250.0
pub const ticks_to_burn = 44

pub fn lay(edit tray: Tray, at: Point) {
  for touch in disc(at, radius) {
    if tray.is_sealed(touch.cell) { continue }
    place = point_of(touch.cell)
    thread = rosette(at.distance_to(place), (place.y - at.y).atan2(place.x - at.x))
    tray.lace[touch.cell] = max(tray.lace[touch.cell], u8((255.0 * thread).to_int_clamped(0, 255)))
    tray.tiles.wake(touch.cell)
  }
}

// How much of a place the thread covers. A rosette has an eye, six petals and a scalloped edge.
fn rosette(distance: F64, angle: F64) -> F64 {
  eye = (distance - 3.0).abs()
  petals = (distance - 5.0 - 9.0 * (3.0 * angle).cos().abs()).abs() / 1.7
  ring = (distance - 14.5).abs() + 0.25
  scallops = (distance - 15.5 - 5.0 * (6.0 * angle).cos().abs()).abs() / 1.2
  1.3 - min(min(eye, petals), min(ring, scallops))
}

// Advances a cell of lace by one tick.
pub fn advance(edit tray: Tray, cell: Cell) {
  proved require tray.lace[cell] > 0

  claim stays_put(old tray, tray)

  if not can_burn(tray, cell) {
    tray.embers[cell] = 0
  } else if tray.embers[cell] > 0 {
    burn(edit tray, cell)
  } else if tray.heat[cell] > kindling_heat {
    kindle(edit tray, cell)
  }
}

fn can_burn(tray: Tray, cell: Cell) -> Bool { tray.water[cell] == 0 and not tray.is_sealed(cell) }

fn kindle(edit tray: Tray, cell: Cell) {
  if tray.lace[cell] == 0 or tray.embers[cell] > 0 or not can_burn(tray, cell) { return }
  tray.embers[cell] = ticks_to_burn
  tray.tiles.wake(cell)
}

fn burn(edit tray: Tray, cell: Cell) {
  if nearby(tray, cell, 3) is some(other) { kindle(edit tray, other) }
  if nearby(tray, cell, 6) is some(other) { heat.warm(edit tray, other, 70.0) }
  tray.embers[cell] -= 1
  if tray.embers[cell] == 0 { tray.lace[cell] = 0 }
  tray.tiles.wake(cell)
}

// A random cell that's at most `reach` columns and rows away.
fn nearby(tray: Tray, cell: Cell, reach: Int) -> Cell? {
  proved require reach == 3 or reach == 6

  claim if result is some(other) { are_near(other, cell) }

  side = 2 * reach + 1
  pick = (tray.chance(cell) * F64(side * side)).to_int_clamped()
  prove 0 <= pick < side * side
  other: Cell = cell + (pick / side - reach) * width + pick % side - reach
  if is_inside(other) { other } else { none }
}
