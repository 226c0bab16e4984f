// How a thin liquid, such as ink or water, creeps out from where it was poured.
import ./grid { Cell, is_inside, width }
import ./noise { speckle, streaks }
import ./tiles { Tiles }
import ./tray { sides }

// Wets the cell's neighbors, but always to less than the cell itself, so a stain fades toward its
// edge and comes to a stop. It goes furthest downhill, and wax stops it.
pub fn seep(edit layer: [u8], edit tiles: Tiles, wax: [u16], cell: Cell, pace: u8) {
  for side in sides {
    neighbor: Cell = cell + side
    gap = Int(layer[cell]) - layer[neighbor]
    if gap <= 2 or not is_inside(neighbor) or wax[neighbor] > 0 { continue }

    gain = gap - if side == width { resistance(neighbor) / 2 } else { resistance(neighbor) }
    if gain > 0 {
      layer[neighbor] += u8(min(gain, Int(pace)))
      tiles.wake(neighbor)
    }
  }
}

fn resistance(cell: Cell) -> Int {
  roughness = streaks(cell, 7.0, 16.0)
  (3.0 + 22.0 * roughness * roughness * roughness + 7.0 * speckle(cell, 0)).to_int_clamped(4, 40)
}
