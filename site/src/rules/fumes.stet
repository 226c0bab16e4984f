// What rises from the tray. It's only for show, so a few cells are sampled at each tick.
import ./creep { creeping_heat }
import ./grid { Cell, Point, cell_at, point_of }
import ./noise { speckle }
import ./tray { Tray }

pub type Kind = fire | spark | steam | glimmer

pub data Fume { kind: Kind, at: Point }

pub fn rising_from(tray: Tray) -> List<Fume> {
  var fumes = tray.steaming.map(cell => Fume { kind: :steam, at: point_of(cell) })
  for patch in tray.tiles.awake() {
    corner = cell_at(patch.left, patch.top)
    side = Int(patch.right) - patch.left
    pick = (tray.chance(corner) * F64(side * side)).to_int_clamped()
    cell = cell_at(patch.left + pick % side, patch.top + pick / side)
    if kind_at(tray, cell) is some(kind) { fumes.push(Fume { kind, at: point_of(cell) }) }
  }

  fumes
}

fn kind_at(tray: Tray, cell: Cell) -> Kind? {
  luck = speckle(tray.ticks, cell)
  if tray.embers[cell] > 0 { return :fire }
  if tray.heat[cell] > 560.0 and tray.lead.depths[cell] > 0 and luck < 0.008 { return :spark }

  is_rising = tray.tempers[cell] == :loose and creeping_heat <= tray.heat[cell] < 300.0
  if is_rising and tray.is_raised(cell) and luck < 0.012 { :glimmer } else { none }
}
