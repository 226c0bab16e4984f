import random
import ./forme { Line }
import ./grid { Patch, Point }
import ./heat
import ./memory { Memory }
import ./physics
import ./samples { stencil, sweep }
import ./tray { Tray }

const old_line = "lost with nine hands"
const lower_band = Patch { ..grid.inside, top: 306, bottom: 380 }

fn two_lines() -> Tray {
  Tray(forme.cast([stencil(:third, "ask the pleasure"), stencil(:fourth, "at their wedding")]))
}

fn pass(edit tray: Tray, edit memory: Memory, ticks: Int, flame: Point? = none) {
  for _ in 0..ticks {
    if flame is some(at) { heat.hold_flame(edit tray, at) }
    physics.advance(edit tray)
    _ = memory.advance(edit tray)
  }
}

fn settle(edit tray: Tray, edit memory: Memory) {
  pass(edit tray, edit memory, 6)
  while memory.is_stirred() or memory.is_creeping() { pass(edit tray, edit memory, 1) }
}

fn recall(edit tray: Tray, line: Line, text: Str) {
  var memory = Memory(stencil(line, text), :recalled)
  for at in sweep(F64(line.baseline - 10)) { heat.hold_flame(edit tray, at) }
  settle(edit tray, edit memory)
}

fn raised_in(tray: Tray, patch: Patch) -> List<grid.Cell> {
  patch.cells().filter(cell => tray.is_raised(cell))
}

test "wherever the flame lingers on a line, the one below prints nothing but its own letters" {
  set_time_limit(5m)
  seed = each(0..10)
  var dice = random.new(seed), tray = two_lines()
  if seed % 2 == 1 { recall(edit tray, :fourth, "nine were saved") }
  letters = Set.of(raised_in(tray, lower_band))
  before = copy tray

  var memory = Memory(stencil(:third, old_line), :recalled)
  for _ in 0..2 {
    at = Point { x: 100.0 + 570.0 * dice.float(), y: 262.0 + 12.0 * dice.float() }
    pass(edit tray, edit memory, dice.between(200, 450), flame: at)
  }

  settle(edit tray, edit memory)
  expect raised_in(tray, lower_band).filter(cell => not letters.has(cell)) == []

  // A drip's heat can melt the letter that it lands on, but any other is just as it was.
  expect letters.all(
    cell => tray.tempers[cell] == :loose or tray.lead.depths[cell] == before.lead.depths[cell]
  )
}
