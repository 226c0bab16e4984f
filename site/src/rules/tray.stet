// Everything that lies in the tray, as layers that have a value for each cell. The tray is tilted a
// little, so whatever is loose runs toward the bottom row.
import ./blur { average_around }
import ./grid { Cell, area, width }
import ./heat
import ./lead { Depths, Lead, paper_high, pool_high }
import ./noise
import ./stillness { stays_put }
import ./tiles { Tiles }

// What last happened to a cell's lead.
pub type Temper =
  | cast      // It hasn't been disturbed since the invitation was set.
  | loose     // It has melted, or moved.
  | quenched  // Water froze it, and it stays as it is until it melts again.
  | recalled  // It's part of an old word.

pub type Pigment = indigo | rose | gold

pub type Layer = List<u8> where it.size == area
pub type Tempers = List<Temper> where it.size == area
pub type Heats = List<F32> where it.size == area

fn empty_layer() -> Layer { List.filled(area, u8(0)) }

pub type Tray {
  // Other files can't edit the lead, so no material can go round `move_lead`.
  pub readonly lead: Lead,
  // How much of a cell's lead is its line's own, as it was cast or last crept. That's the letters,
  // and any puddle that reaches up into the gap, which mustn't be taken for drips or strays.
  pub own_lead: Depths,
  pub tempers: Tempers = List.filled(area, Temper.cast),
  // In degrees above the room's temperature.
  pub heat: Heats = List.filled(area, F32(0.0)),
  pub water: Layer = empty_layer(),
  // There's a layer for each pigment.
  pub ink: [Layer; 3] = [empty_layer(), empty_layer(), empty_layer()],
  pub wax: Depths = List.filled(area, u16(0)),
  // How much of each cell a thread covers, and for how many more ticks that will burn.
  pub lace: Layer = empty_layer(),
  pub embers: Layer = empty_layer(),
  // The pose, counted from 1, of any grain that's seated in a cell, and how thickly rice covers it.
  pub grains: Layer = empty_layer(),
  pub rice: Layer = empty_layer(),
  // A few of the cells where water met something hot in the latest tick.
  pub steaming: List<Cell> = [],
  pub tiles: Tiles = Tiles(),
  pub ticks: Int = 0,
}

pub fn Tray.new(take depths: Depths) -> Tray {
  claim result.own_lead == result.lead.depths

  Tray { own_lead: depths, lead: Lead(depths) }
}

// How far the cell would press into a sheet of paper.
pub fn Tray.relief(self, cell: Cell) -> Int {
  max(Int(@lead.depths[cell]) - paper_high, Int(max(@lace[cell], @rice[cell])))
}

pub fn Tray.is_raised(self, cell: Cell) -> Bool { @relief(cell) > 0 }

// How deep the lead lies along the row near a cell. A letter counts for no more than its pool.
pub fn Tray.puddle_around(self, cell: Cell) -> F64 {
  average_around(step => min(Int(@lead.depths[cell + step]), pool_high))
}

pub fn Tray.is_sealed(self, cell: Cell) -> Bool { @wax[cell] > 0 }

// Water that lies on a seal doesn't wet what's under it.
pub fn Tray.is_wet(self, cell: Cell) -> Bool { @water[cell] > 0 and not @is_sealed(cell) }

// Whether lead can neither leave this cell nor enter it.
pub fn Tray.is_held(self, cell: Cell) -> Bool {
  @tempers[cell] == :quenched or @water[cell] > 0 or @is_sealed(cell)
}

// Whether the cell's lead has melted or moved, and has cooled again with nothing to hold it.
pub fn Tray.is_free(self, cell: Cell) -> Bool {
  @tempers[cell] == :loose and not @is_held(cell) and not heat.is_molten(self, cell)
}

// This is how all lead moves, whether it's running or creeping.
pub fn Tray.move_lead(edit self, from: Cell, to: Cell, amount: u16) {
  claim @lead.weight == old @lead.weight
  claim stays_put(old self, self)
  claim every cell in 0..area {
    if @wax[cell] > 0 or @water[cell] > 0 or (old @tempers).get(cell) == some(:quenched) {
      @lead.depths[cell] == old @lead.depths[cell]
    }
  }

  if amount == 0 or @is_held(from) or @is_held(to) { return }
  @lead.shift(from, to, amount)
  @tempers[from] = :loose
  @tempers[to] = :loose
  @tiles.wake(from)
  @tiles.wake(to)
}

// A number from 0 up to 1 that's different for each cell at each tick.
pub fn Tray.chance(self, cell: Cell) -> F64 { noise.speckle(cell, @ticks) }

// What to add to a cell that's inside the wall, to get each of its four neighbors.
pub const sides: [i16; 4] = [-1, 1, -width, width]
