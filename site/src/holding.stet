// The tool that's been chosen, and the pointer and keys that move it.
import ./rules/grid { Point }
import ./rules/hand { Hand }
import ./rules/ink { RollerInk }
import ./rules/tools { Dab, Tool }
import ./rules/tray { Pigment }

// How many cells an arrow key moves the tool in one tick.
const key_speed = 4.0

pub var tool = Tool.flame
pub var pigment = Pigment.indigo
pub var roller_ink = RollerInk.blend
pub var hand = Hand()
pub var is_over_tray = false

var held_arrows = Set<Text>()

pub fn choose_tool(chosen: Tool) { @tool = chosen }

pub fn choose_pigment(chosen: Pigment) {
  @tool = :ink
  @pigment = chosen
}

pub fn choose_roller_ink(chosen: RollerInk) { @roller_ink = chosen }

pub fn move_pointer(event: PointerEvent) {
  scale = F64(grid.width) / event.width
  @hand.move(:pointer(event.id), Point { x: event.x * scale, y: event.y * scale }, @tool)
  @is_over_tray = true
}

pub fn press_pointer(event: PointerEvent) {
  move_pointer(event)
  if event.button == 0 { @hand.press(:pointer(event.id)) }
}

pub fn release_pointer(event: PointerEvent) { @hand.release(:pointer(event.id)) }

// A menu that opened during a stroke would swallow its release, and leave the tool pouring.
pub fn refuse_menu(event: PointerEvent) {
  if @hand.grip is not none { event.prevent_default() }
}

pub fn leave_tray() { @is_over_tray = false }

pub fn press_key(event: KeyEvent) {
  if event.alt or event.ctrl or event.meta { return }
  match event.key {
    "ArrowLeft" | "ArrowRight" | "ArrowUp" | "ArrowDown" => @held_arrows.add(event.key)
    " " => @hand.press(:key)
    else => return
  }

  event.prevent_default()
  @is_over_tray = true
}

pub fn release_key(event: KeyEvent) {
  @held_arrows.swap_remove(event.key)
  if event.key == " " { @hand.release(:key) }
}

// A key that's let go after the tray has lost the focus is never reported.
pub fn let_go() {
  @held_arrows = Set()
  @hand.let_go()
  @is_over_tray = false
}

// Returns the uses of the tool in one tick.
pub fn take_dabs() -> List<Dab> {
  if not @held_arrows.is_empty() {
    x = @hand.at.x + key_step("ArrowRight") - key_step("ArrowLeft")
    y = @hand.at.y + key_step("ArrowDown") - key_step("ArrowUp")
    @hand.move(:key, Point { x, y }, @tool)
  }

  @hand.take_places(@tool).map(at => Dab { tool: @tool, at, pigment: @pigment })
}

fn key_step(arrow: Str) -> F64 {
  if @held_arrows.has(arrow) { key_speed } else { 0.0 }
}
