// Colors each cell of the tray, as if it were lit from the top left.
import ./color { Color, rgb, tints }
import ../rules/grid { Cell, Patch, cell_at, width }
import ../rules/heat { melting_point }
import ../rules/lace { ticks_to_burn }
import ../rules/noise { eased, mix, speckle }
import ../rules/tray { Temper, Tray }

const iron = rgb(0.135, 0.12, 0.115)
const new_lead = rgb(0.93, 0.97, 1.04)
const old_lead = rgb(1.06, 0.98, 0.84)
const ember = rgb(0.86, 0.25, 0.08)
const blaze = rgb(1.0, 0.8, 0.36)
const straw = rgb(1.0, 0.72, 0.45)
const ivory = rgb(0.98, 0.95, 0.88)
const sealing_wax = rgb(0.6, 0.09, 0.13)
const water_tint = rgb(0.3, 0.58, 0.74)

pub fn shade(edit pixels: [u8], tray: Tray, patch: Patch) {
  var color = iron
  for y in patch.top..Int(patch.bottom) {
    for x in patch.left..Int(patch.right) {
      cell = cell_at(x, y)
      color.cover(iron, 1.0, light: 0.9 + 0.1 * speckle(cell, 1) + 0.1 * speckle(y, x / 96))
      if tray.lead.depths[cell] > 0 { paint_lead(edit color, tray, cell) }
      paint_lace(edit color, tray, cell)
      if tray.rice[cell] > 0 { paint_rice(edit color, F64(tray.rice[cell]) / 255.0) }
      paint_ink(edit color, tray, cell)
      color.scale(lamplight(x, y) * shadow(tray.lead.depths, cell) * shadow(tray.wax, cell))
      if tray.heat[cell] > 0.0 { paint_heat(edit color, tray, cell) }
      if tray.embers[cell] > 0 { paint_ember(edit color, tray, cell) }
      if tray.is_sealed(cell) { paint_wax(edit color, tray, cell) }
      if tray.water[cell] > 0 { paint_water(edit color, tray, cell) }
      color.store(edit pixels, u32(cell))
    }
  }
}

// The lamp is brightest near the middle, and the wall shades what's close under it.
fn lamplight(x: grid.Column, y: grid.Row) -> F64 {
  (across, down) = ((F64(x) - 340.0) / 700.0, (F64(y) - 190.0) / 620.0)
  from_wall = F64(min(x, y) - grid.rim)
  (1.08 - 0.7 * (across * across + down * down)) * min(0.45 + from_wall / 22.0, 1.0)
}

fn shadow(depths: [u16], cell: Cell) -> F64 {
  near = F64(depths[cell - 2 * width - 1]) - F64(depths[cell])
  far = F64(depths[cell - 4 * width - 3]) - F64(depths[cell])
  1.0 - 0.28 * (near / 400.0).clamp(0.0, 1.0) - 0.26 * (far / 400.0).clamp(0.0, 1.0)
}

// How squarely a surface faces the lamp, from -1 to 1. `steep` is the rise that gives a half.
fn facing(depths: [u16], cell: Cell, steep: F64) -> F64 {
  across = F64(depths[cell + 1]) - F64(depths[cell - 1])
  down = F64(depths[cell + width]) - F64(depths[cell - width])
  (0.6 * across + 0.8 * down) / (steep + (across * across + down * down).sqrt())
}

fn paint_lead(edit color: Color, tray: Tray, cell: Cell) {
  (depth, temper) = (F64(tray.lead.depths[cell]), tray.tempers[cell])

  // Metal that has flowed is glossy, so it shows gentler slopes, and quenching leaves it frosted.
  slope = facing(tray.lead.depths, cell, if temper == :cast { 260.0 } else { 70.0 })
  grain = (speckle(cell, 2) - 0.5) * if temper == :quenched { 0.2 } else { 0.04 }
  shine = slope * if slope > 0.0 { 0.7 * slope + 0.15 } else { 0.32 }
  face = eased((depth - 560.0) / 400.0)
  (low, high) = brightness_of(temper)
  light = mix(low, high, face) + grain + shine
  color.cover(new_lead, min(depth / 50.0, 1.0), light: light)
  if temper == :recalled { color.cover(old_lead, face, light: light) }
}

// How bright lead is where it lies low, and where it stands high. Old words come up tarnished.
table brightness_of(temper: Temper) -> (F64, F64) {
  :cast => (0.33, 0.82)
  else  => (0.44, 0.62)
}

fn paint_lace(edit color: Color, tray: Tray, cell: Cell) {
  overhang = tray.lace[cell - 2 * width - 1]
  if overhang > 0 { color.scale(1.0 - F64(overhang) / 500.0) }
  if tray.lace[cell] > 0 { color.cover(ivory, F64(tray.lace[cell]) / 255.0) }
}

fn paint_rice(edit color: Color, thickness: F64) {
  color.cover(ivory, min(0.5 + 2.0 * thickness, 1.0), light: 0.5 + 0.52 * thickness.sqrt())
}

fn paint_ember(edit color: Color, tray: Tray, cell: Cell) {
  life = F64(tray.embers[cell]) / F64(ticks_to_burn)
  color.cover(ember, 0.9, light: 1.6 * life)
  color.cover(blaze, life * life * tray.chance(cell), light: 1.3)
}

fn paint_ink(edit color: Color, tray: Tray, cell: Cell) {
  var total = 0.0
  for pigment, layer in tray.ink {
    if layer[cell] == 0 { continue }

    // Each pigment shows in proportion to its share of the ink.
    amount = (F64(layer[cell]) / 255.0).sqrt()
    total += amount
    gloss = 0.45 * facing(tray.lead.depths, cell, 200.0)
    light = gloss + if tray.is_raised(cell) { 1.12 } else { 0.55 }
    color.cover(tints[pigment], 0.8 * amount / max(total, 1.0), light: light)
  }
}

fn paint_heat(edit color: Color, tray: Tray, cell: Cell) {
  heat = F64(tray.heat[cell])
  metal = mix(0.16, 1.0, min(F64(tray.lead.depths[cell]) / 90.0, 1.0))
  light = 0.56 + 1.15 * color.g
  color.cover(straw, 0.5 * metal * eased(heat / 260.0), light: 1.25 * color.g)
  color.cover(ember, 0.8 * metal * eased((heat - 230.0) / 260.0), light: light)
  color.cover(blaze, 0.8 * metal * metal * eased((heat - melting_point) / 400.0), light: light)
}

fn paint_wax(edit color: Color, tray: Tray, cell: Cell) {
  slope = facing(tray.wax, cell, 45.0)
  thickness = min(F64(tray.wax[cell]) / 120.0, 1.0)

  // The letters show dimly through it, and it's brighter while it's soft.
  light = 0.72 + 0.5 * color.g + 0.5 * slope + F64(tray.heat[cell]) / 500.0
  color.cover(sealing_wax, mix(0.4, 0.96, thickness), light: light)
  color.lighten(0.55 * thickness * max(slope, 0.0).powi(4))
}

fn paint_water(edit color: Color, tray: Tray, cell: Cell) {
  wetness = min(F64(tray.water[cell]) / 50.0, 1.0)
  color.cover(water_tint, 0.36 * wetness)

  // The edge of a puddle catches the light.
  color.lighten(0.3 * (wetness - min(F64(tray.water[cell - width - 1]) / 50.0, 1.0)))
}
