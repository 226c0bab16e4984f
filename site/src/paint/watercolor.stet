// Paints both sides of a proof. On the front, the print is crisp, and a pale wash blooms out from
// it through the damp paper.
import ./color { Color, rgb, tints }
import ../rules/blur { blurred }
import ../rules/grid { Cell, area, cell_at, column_of, height, mirrored, row_of, width }
import ../rules/noise { eased, mix, mottle, speckle }
import ../rules/press { Proof }
import ../rules/tray { Tray }

const cream = rgb(0.98, 0.96, 0.915)

// `tooth` is the paper's roughness, from 0 to 1. `soak` says, for each pigment, how readily it
// spreads to each cell.
pub type Watercolor { pub readonly print: Proof, tooth: List<F32>, soak: List<List<F32>> }

pub fn Watercolor.new(take print: Proof) -> Watercolor {
  claim result.print == print

  tooth = List.filled_by(area, cell => F32(0.6 * mottle(cell, 3.0) + 0.4 * speckle(cell, 3)))
  soak = List.filled_by(3, pigment => soak_from(print.ink[pigment], u8(3 * pigment)))
  Watercolor { print, tooth, soak }
}

// Each pigment has its own `pattern`, so that they wander apart, as real ones do.
fn soak_from(ink: [u8], pattern: u8) -> List<F32> {
  spread = blurred(ink.map(amount => F32(amount) / 255.0), width, 19)
  List.filled_by(area, cell => {
    at = grid.point_of(cell)
    x = (at.x + wander(cell, pattern)).to_int_clamped(0, width - 1)
    y = (at.y + wander(cell, pattern + 1)).to_int_clamped(0, height - 1)
    dampness = mottle(cell, 90.0, pattern: pattern + 2)
    spread[cell_at(x, y)] * F32(0.15 + 2.0 * dampness * dampness)
  })
}

fn wander(cell: Cell, pattern: u8) -> F64 {
  [61.0, 17.0, 6.0].sum(size => size * (mottle(cell, size, pattern: pattern) - 0.5))
}

// `bloom` goes from 0, as the paper is lifted, to 1 when it's dry.
pub fn Watercolor.front(self, bloom: F64) -> List<u8> {
  claim result.size == 4 * area
  claim every cell in 0..area { shows_print_at(result, @print, cell) }

  // The wash covers the cells that soak more readily than this.
  tide = mix(0.3, 0.014, 1.0 - (1.0 - bloom).powi(3))
  var pixels = List.filled(4 * area, u8(0))
  for cell in 0..area {
    invariant every done in 0..cell { shows_print_at(pixels, @print, done) }

    @color_at(cell, tide).store(edit pixels, u32(cell))
  }

  pixels
}

// A pixel is dark where a pigment printed in full, and no wash makes it so where nothing printed.
pub spec fn shows_print_at(pixels: [u8], print: Proof, cell: Cell) -> Bool {
  require pixels.size == 4 * area

  is_dark = pixels[4 * cell] < 125 or pixels[4 * cell + 1] < 125 or pixels[4 * cell + 2] < 125
  strongest = strongest_mark(print, cell)
  pixels[4 * cell + 3] == 255 and if is_dark { strongest > 0 } else { strongest < 255 }
}

pub spec fn strongest_mark(print: Proof, cell: Cell) -> u8 {
  max(print.ink[0][cell], max(print.ink[1][cell], print.ink[2][cell]))
}

fn Watercolor.color_at(self, cell: Cell, tide: F64) -> Color {
  claim if strongest_mark(@print, cell) == 0 { is_pale(result, 3) }
  claim if strongest_mark(@print, cell) == 255 { is_deep(result) }

  tooth = F64(@tooth[cell])
  var color = paper(tooth)
  for pigment in 0..3 {
    invariant if every done in 0..pigment { @print.ink[done][cell] == 0 } {
      is_pale(color, pigment)
    }

    invariant if any done in 0..pigment { @print.ink[done][cell] == 255 } { is_deep(color) }

    soak = F64(@soak[pigment][cell])
    if soak > tide { lay_wash(edit color, pigment, wash(tide / soak), tooth) }
    mark = @print.ink[pigment][cell]
    if mark > 0 { lay_mark(edit color, pigment, mark, tooth) }
  }

  color
}

fn lay_wash(edit color: Color, pigment: Int, strength: F64, tooth: F64) {
  proved require color.is_in_range() and 0.0 <= strength <= 0.245 and 0.0 <= tooth <= 1.0

  claim color.is_in_range()
  claim if is_pale(old color, pigment) { is_pale(color, pigment + 1) }
  claim if is_deep(old color) { is_deep(color) }

  color.glaze(tints[pigment], strength * mix(0.8, 1.2, tooth))
}

fn lay_mark(edit color: Color, pigment: Int, mark: u8, tooth: F64) {
  proved require color.is_in_range() and 0.0 <= tooth <= 1.0

  claim color.is_in_range()
  claim if mark == 255 or is_deep(old color) { is_deep(color) }

  color.glaze(tints[pigment], F64(mark) / 255.0 * mix(0.72, 0.98, tooth))
}

// No darker than paper can be under this many washes, which are of indigo, rose and then gold.
spec fn is_pale(color: Color, washes: Int) -> Bool {
  match washes {
    0 => color.r >= 0.95 and color.g >= 0.93 and color.b >= 0.89
    1 => color.r >= 0.72 and color.g >= 0.75 and color.b >= 0.798
    2 => color.r >= 0.67 and color.g >= 0.58 and color.b >= 0.659
    else => color.r >= 0.5 and color.g >= 0.5 and color.b >= 0.5
  }
}

spec fn is_deep(color: Color) -> Bool { color.r <= 0.48 or color.g <= 0.48 or color.b <= 0.48 }

// Pigment collects at the rim of a wash, where `nearness` is 1.
fn wash(nearness: F64) -> F64 {
  require 0.0 <= nearness <= 1.0

  claim 0.0 <= result <= 0.245

  rim = nearness * nearness * nearness
  eased((1.0 - nearness) * 9.0) * (0.17 - 0.13 * nearness + 0.2 * rim)
}

fn paper(tooth: F64) -> Color {
  require 0.0 <= tooth <= 1.0

  claim result.is_in_range() and is_pale(result, 0)

  var color = cream
  color.scale(mix(1.015, 0.975, tooth))
  color
}

// The back of the sheet as it lies on the tray, embossed by what's under it, with a trace of the
// ink showing through.
pub fn Watercolor.back(self, tray: Tray) -> List<u8> {
  bumps = blurred(List.filled_by(area, cell => F32(min(tray.relief(cell), 300)) / 300.0), width, 1)
  var pixels = List.filled(4 * area, u8(0))
  for cell in 0..area {
    var color = paper(F64(@tooth[cell]))
    if grid.is_inside(cell) {
      color.scale(1.0 + 0.15 * F64(bumps[cell + width + 1] - bumps[cell - width - 1]))
    }

    color.scale(0.94)
    behind = cell_at(mirrored(column_of(cell)), row_of(cell))
    for pigment, tint in tints { color.glaze(tint, F64(@print.ink[pigment][behind]) / 2200.0) }
    color.store(edit pixels, u32(cell))
  }

  pixels
}
