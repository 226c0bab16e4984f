// Shows newly set type dropping into the tray, a block at a time.
import browser
import ./picture { Picture }
import ../rules/forme { Forme }
import ../rules/grid { Patch }
import ../rules/noise { speckle }

const ticks_between_lines = 13.0
const ticks_along_line = 38.0
const ticks_to_fall = 30.0

pub const ticks_to_drop = 120

type Block { patch: Patch, starts_at: F64 }

pub type Dropping { bed: Picture, blocks: List<Block> }

pub fn Dropping.new(job: Forme, take bed: Picture) -> Dropping {
  // The last line goes in first, so that none falls through another.
  blocks = job.reversed().flat_map(stencil => {
    patches = stencil.blocks()
    delay = ticks_between_lines * F64(job.size - 1 - Int(stencil.line))
    List.filled_by(patches.size, i => Block {
      patch: patches[i],
      starts_at: delay + ticks_along_line * F64(i) / F64(patches.size),
    })
  })

  Dropping { bed, blocks }
}

// The blocks are cut from the picture of the finished tray.
pub fn Dropping.draw(self, pen: CanvasRenderingContext2D, tray: Picture, ticks: Int) {
  pen.draw_image(@bed.canvas, 0, 0)
  for index, block in @blocks {
    time = (F64(ticks) - block.starts_at) / ticks_to_fall
    if time <= 0.0 { continue }

    Patch { left, top, right, bottom } = block.patch
    (across, down, lift) = (Int(right) - left, Int(bottom) - top, lift_at(time))
    pen.save()
    pen.translate(left, F64(top) - lift * (F64(bottom) + 20.0))
    pen.rotate(lift * 2.0 * (speckle(index, 0) - 0.5))
    pen.draw_image(tray.canvas, left, top, across, down, 0, 0, across, down)
    pen.restore()
  }
}

// How much of its fall a block has left. It lands with one small bounce.
fn lift_at(time: F64) -> F64 {
  if time < 0.75 {
    1.0 - (time / 0.75).powi(2)
  } else {
    max(1.6 * (time - 0.75) * (1.0 - time), 0.0)
  }
}

expect lift_at(0.0) == 1.0 and lift_at(0.75) == 0.0 and lift_at(1.0) == 0.0
expect 4.0 * ticks_between_lines + ticks_along_line + ticks_to_fall == F64(ticks_to_drop)
