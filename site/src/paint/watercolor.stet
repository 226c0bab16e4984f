// Paints both sides of a proof. On the front, the print is crisp, and a pale wash blooms out from
// it through the damp paper.
import ./color { Color, rgb, tints }
import ../rules/blur { blurred }
import ../rules/grid { Cell, area, cell_at, column_of, height, mirrored, row_of, width }
import ../rules/noise { eased, mix, mottle, speckle }
import ../rules/press { Proof }
import ../rules/tray { Tray }

const cream = rgb(0.98, 0.96, 0.915)

// `tooth` is the paper's roughness, from 0 to 1. `soak` says, for each pigment, how readily it
// spreads to each cell.
pub type Watercolor { print: Proof, tooth: List<F32>, soak: List<List<F32>> }

pub fn Watercolor.new(take print: Proof) -> Watercolor {
  tooth = List.filled_by(area, cell => F32(0.6 * mottle(cell, 3.0) + 0.4 * speckle(cell, 3)))
  soak = List.filled_by(3, pigment => soak_from(print.ink[pigment], u8(3 * pigment)))
  Watercolor { print, tooth, soak }
}

// Each pigment has its own `pattern`, so that they wander apart, as real ones do.
fn soak_from(ink: [u8], pattern: u8) -> List<F32> {
  spread = blurred(ink.map(amount => F32(amount) / 255.0), width, 19)
  List.filled_by(area, cell => {
    at = grid.point_of(cell)
    x = (at.x + wander(cell, pattern)).to_int_clamped(0, width - 1)
    y = (at.y + wander(cell, pattern + 1)).to_int_clamped(0, height - 1)
    dampness = mottle(cell, 90.0, pattern: pattern + 2)
    spread[cell_at(x, y)] * F32(0.15 + 2.0 * dampness * dampness)
  })
}

fn wander(cell: Cell, pattern: u8) -> F64 {
  [61.0, 17.0, 6.0].sum(size => size * (mottle(cell, size, pattern: pattern) - 0.5))
}

// `bloom` goes from 0, as the paper is lifted, to 1 when it's dry.
pub fn Watercolor.front(self, bloom: F64) -> List<u8> {
  // The wash covers the cells that soak more readily than this.
  tide = mix(0.3, 0.014, 1.0 - (1.0 - bloom).powi(3))
  var pixels = List.filled(4 * area, u8(0))
  for cell in 0..area {
    tooth = F64(@tooth[cell])
    var color = paper(tooth)
    for pigment, tint in tints {
      soak = F64(@soak[pigment][cell])
      if soak > tide { color.glaze(tint, wash(tide / soak) * mix(0.8, 1.2, tooth)) }
      mark = F64(@print.ink[pigment][cell]) / 255.0
      if mark > 0.0 { color.glaze(tint, mark * mix(0.72, 0.98, tooth)) }
    }

    color.store(edit pixels, u32(cell))
  }

  pixels
}

// Pigment collects at the rim of a wash, where `nearness` is 1.
fn wash(nearness: F64) -> F64 {
  rim = nearness * nearness * nearness
  eased((1.0 - nearness) * 9.0) * (0.17 - 0.13 * nearness + 0.2 * rim)
}

fn paper(tooth: F64) -> Color {
  var color = cream
  color.scale(mix(1.015, 0.975, tooth))
  color
}

// The back of the sheet as it lies on the tray, embossed by what's under it, with a trace of the
// ink showing through.
pub fn Watercolor.back(self, tray: Tray) -> List<u8> {
  bumps = blurred(List.filled_by(area, cell => F32(min(tray.relief(cell), 300)) / 300.0), width, 1)
  var pixels = List.filled(4 * area, u8(0))
  for cell in 0..area {
    var color = paper(F64(@tooth[cell]))
    if grid.is_inside(cell) {
      color.scale(1.0 + 0.15 * F64(bumps[cell + width + 1] - bumps[cell - width - 1]))
    }

    color.scale(0.94)
    behind = cell_at(mirrored(column_of(cell)), row_of(cell))
    for pigment, tint in tints { color.glaze(tint, F64(@print.ink[pigment][behind]) / 2200.0) }
    color.store(edit pixels, u32(cell))
  }

  pixels
}
