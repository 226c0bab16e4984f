// Ink is poured or rolled on. It seeps outward, water rinses it away, and molten lead burns it off.
import ./grid { Cell, Patch, Point, area, disc }
import ./heat { melting_point }
import ./noise { eased, mottle }
import ./seep { seep }
import ./stillness { is_untouched, stays_put }
import ./tray { Pigment, Tray }

pub const radius = 22.0

pub fn pour(edit tray: Tray, at: Point, pigment: Pigment) {
  for touch in disc(at, radius) { coat(edit tray, touch.cell, pigment, 2.0 * touch.strength) }
}

// What the roller carries, which is one pigment or a blend of them all.
pub table RollerInk | label: Str | pigment: Pigment? {
  blend             | "Blend"    | none
  indigo            | "Indigo"   | :indigo
  rose              | "Rose"     | :rose
  gold              | "Gold"     | :gold
}

// A roller touches only what's raised. It leaves alone whatever is well inked already, so that
// poured colors are kept.
pub fn roll(edit tray: Tray, patch: Patch, carried: RollerInk = :blend) {
  claim every cell in 0..area {
    if tray.wax[cell] > 0 { is_untouched(old tray, tray, cell) }
  }

  claim every cell in 0..area {
    if is_freshly_rolled(old tray, cell, carried) { is_freshly_rolled(tray, cell, carried) }
  }

  for cell in patch.cells() {
    if not tray.is_raised(cell) or total_at(tray, cell) > 160 { continue }
    if carried.pigment is some(pigment) {
      coat(edit tray, cell, pigment, 1.0)
    } else {
      coat_with_blend(edit tray, cell)
    }
  }
}

fn coat_with_blend(edit tray: Tray, cell: Cell) {
  blush = eased(2.2 * mottle(cell, 150.0) - 0.7)
  coat(edit tray, cell, :indigo, 1.0 - blush)
  coat(edit tray, cell, :rose, blush)
  coat(edit tray, cell, :gold, 0.8 * eased(2.4 * mottle(cell, 120.0, pattern: 1) - 1.2))
}

// Old ink seeps back behind the roller between one tick and the next, but by fewer rows than this.
const rows_wiped_again = 4

// Rolls a new ink in place of whatever was there.
pub fn change(edit tray: Tray, patch: Patch, carried: RollerInk) {
  claim before roll(_, rolled, _) { wipe(patch: rolled) returned _ }

  swath = Patch { ..patch, top: max(patch.top - rows_wiped_again, 0) }
  wipe(edit tray, swath)
  roll(edit tray, swath, carried: carried)
}

// A low place is clean, and a raised one has no pigment that the roller doesn't carry.
pub spec fn is_freshly_rolled(tray: Tray, cell: Cell, carried: RollerInk) -> Bool {
  every pigment in Pigment.all {
    is_carried = carried == :blend or carried.pigment == some(pigment)
    tray.ink[Int(pigment)][cell] == 0 or tray.is_raised(cell) and is_carried
  }
}

// Takes the ink off whatever is unsealed.
pub fn wipe(edit tray: Tray, patch: Patch) {
  claim every cell in 0..area {
    if tray.wax[cell] > 0 {
      is_untouched(old tray, tray, cell)
    } else if patch.has(cell) {
      every pigment in 0..3 { tray.ink[pigment][cell] == 0 }
    }
  }

  cells = patch.cells()
  for i, cell in cells {
    invariant every done in cells[..i] { tray.wax[done] > 0 or total_at(tray, done) == 0 }

    if tray.is_sealed(cell) or total_at(tray, cell) == 0 { continue }
    thin(edit tray, cell, 255)
    tray.tiles.wake(cell)
  }
}

fn coat(edit tray: Tray, cell: Cell, pigment: Pigment, strength: F64) {
  if tray.is_sealed(cell) { return }
  edit layer = tray.ink[Int(pigment)]
  layer[cell] = max(layer[cell], u8((strength * 255.0).to_int_clamped(0, 255)))
  tray.tiles.wake(cell)
}

pub fn total_at(tray: Tray, cell: Cell) -> u16 {
  u16(tray.ink[0][cell]) + tray.ink[1][cell] + tray.ink[2][cell]
}

// Takes this much of each pigment off a cell.
pub fn thin(edit tray: Tray, cell: Cell, amount: u8) {
  for edit layer in tray.ink { layer[cell] -= min(layer[cell], amount) }
}

// Advances an inked cell by one tick.
pub fn advance(edit tray: Tray, cell: Cell) {
  claim stays_put(old tray, tray)

  if tray.is_sealed(cell) { return }
  if tray.heat[cell] >= melting_point {
    thin(edit tray, cell, 12)
  } else if tray.water[cell] > 0 {
    thin(edit tray, cell, 4)
  } else if not tray.is_raised(cell) {
    // Ink holds to whatever is raised, and seeps through the low places between.
    for edit layer in tray.ink { seep(edit layer, edit tray.tiles, tray.wax, cell, 6) }
  }
}
