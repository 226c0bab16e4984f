// Most of the tray is still at any moment. So it's divided into tiles, and only those where
// something has just changed, or next to one, are simulated and painted again.
import ./grid { Cell, Patch, column_of, height, inside, row_of, width }

const side = 16
const across = width / side
const count = across * (height / side)

// Some changes only happen now and then, so a tile stays awake for this many ticks after one.
const ticks_awake = 8

const longest_shadow = 4

pub type Tiles { ticks_left: List<u8> }

pub fn Tiles.new() -> Tiles { Tiles { ticks_left: List.filled(count, u8(0)) } }

pub fn Tiles.wake(edit self, cell: Cell) {
  @ticks_left[row_of(cell) / side * across + column_of(cell) / side] = ticks_awake
}

pub fn Tiles.count_down(edit self) {
  for edit ticks in @ticks_left {
    if ticks > 0 { ticks -= 1 }
  }
}

pub fn Tiles.are_all_asleep(self) -> Bool { @ticks_left.all(ticks => ticks == 0) }

pub fn Tiles.awake(self) -> List<Patch> {
  var patches = List<Patch>()
  for tile in 0..count {
    if @ticks_left[tile] > 0 { patches.push(patch_of(tile)) }
  }

  patches
}

// The tiles where something could move. Ink or rice that has come to rest may move again when the
// next tile changes, so these are the ones that are awake, and those round them.
pub fn Tiles.restless(self) -> List<Patch> {
  var patches = List<Patch>()
  for tile in 0..count {
    patch = patch_of(tile)
    if inside.has(grid.cell_at(patch.left, patch.top)) and @is_near_change(tile) {
      patches.push(patch)
    }
  }

  patches
}

fn Tiles.is_near_change(self, tile: Int) -> Bool {
  [tile - across, tile, tile + across].any(
    middle => @ticks_left[middle - 1..middle + 2].any(ticks => ticks > 0)
  )
}

// The tiles that are awake, each with a margin where its shadows and highlights may have changed.
pub fn Tiles.disturbed(self) -> List<Patch> {
  var patches = List<Patch>()
  for tile in 0..count {
    if @ticks_left[tile] == 0 { continue }
    Patch { left, top, right, bottom } = patch_of(tile)
    patches.push(Patch {
      left: max(left - @margin_in(tile - 1), inside.left),
      top: max(top - @margin_in(tile - across), inside.top),
      right: min(right + @margin_in(tile + 1), inside.right),
      bottom: min(bottom + @margin_in(tile + across), inside.bottom),
    })
  }

  patches
}

fn Tiles.margin_in(self, neighbor: Int) -> u8 {
  if @ticks_left[neighbor] > 0 { 0 } else { longest_shadow }
}

fn patch_of(tile: Int) -> Patch {
  (left, top) = (tile % across * side, tile / across * side)
  Patch { left, top, right: u16(left + side), bottom: u16(top + side) }
}

test "a change wakes its own tile for a while, and disturbs a margin round it" {
  var tiles = Tiles()
  tiles.wake(grid.cell_at(100, 50))
  expect tiles.awake() == [Patch { left: 96, top: 48, right: 112, bottom: 64 }]
  expect tiles.restless().size == 9
  expect tiles.disturbed() == [Patch { left: 92, top: 44, right: 116, bottom: 68 }]
  for _ in 0..ticks_awake { tiles.count_down() }
  expect tiles.are_all_asleep()
}
