// Runs the scene, a frame at a time. The scene is megabytes that change at every tick, so it
// belongs to the frame loop, which copies into vars just what the rest of the page shows.
import browser
import ./drying
import ./engine { Reading }
import ./holding
import ./notebook
import ./order
import ./paint/furniture
import ./remarks { Remark }
import ./rules/grid
import ./rules/physics { ticks_a_second }
import ./rules/presswork { Presswork }
import ./rules/scales { Weights }
import ./scene { Scene }

// A slow device runs the tray in slow motion, since catching up would only slow it more.
const most_ticks_a_frame = 3.0

pub var remark = Remark.fresh
pub var weights = Weights {}
pub var step = Presswork.clear
pub var reading: Reading? = none
pub var proofs_pulled = 0

// Whether ink has been rolled or poured on this casting.
pub var has_been_inked = false

// Whether a line of the invitation has come back on this casting.
pub var has_come_round = false

var proof_pen: CanvasRenderingContext2D? = none
var has_been_used = false

// Whether no tool, roller or paper has been used on this casting, or will be at the next tick.
pub fn is_untouched() -> Bool {
  not @has_been_used and @step == :clear and not holding.hand.has_pending()
}

pub fn show_proof_on(canvas: HTMLCanvasElement) { @proof_pen = canvas.get_context("2d") }

pub fn roll_ink() {
  if @step != :clear { return }
  @step = :rolling(grid.rim, holding.roller_ink)
  @has_been_inked = true
}

// Someone who's quicker than the roller or the falling paper needn't press again.
pub action press_or_peel() {
  skip if running

  match @step {
    :clear | :rolling(_, _) => {
      await until @step == :clear
      @step = :laying(0.0)
    }
    :laying(_) | :pressed => {
      await until @step is not :laying(_)
      if @step == :pressed { @step = :peeling(0.0) }
    }
    :peeling(_) => {}
  }
}

pub fn run(canvas: HTMLCanvasElement) {
  pen = canvas.get_context("2d") else return
  clear_away()
  var scene = Scene(order.couple, notebook.found)
  var last_frame = await Window.next_frame(), ticks_due = 0.5
  loop {
    draw(edit scene, pen)
    now = await Window.next_frame()
    ticks_due += min((now - last_frame) * F64(ticks_a_second) / 1000.0, most_ticks_a_frame)
    last_frame = now
    while ticks_due >= 1.0 {
      ticks_due -= 1.0
      advance(edit scene)
    }
  }
}

fn clear_away() {
  press_or_peel.stop()
  holding.let_go()
  _ = holding.take_dabs()  // These were meant for the old tray.
  @step = :clear
  @reading = none
  @has_been_used = false
  @has_been_inked = false
  @has_come_round = false
}

fn advance(edit scene: Scene) {
  dabs = holding.take_dabs()
  scene.advance(dabs, @step)
  if not dabs.is_empty() or @step != :clear { @has_been_used = true }
  if dabs.any(dab => dab.tool == :ink) and not @step.covers_tray() { @has_been_inked = true }

  is_pressing = holding.hand.grip is not none or not dabs.is_empty()
  next = @step.next(if is_pressing { holding.hand.at.x } else { none })
  match (@step, next) {
    (:laying(_), :pressed) => {
      scene.pull_proof()
      scene.remark = :pressed
    }
    (:peeling(_), :clear) => {
      (latest, picture) = scene.latest_proof() else panic("the paper has been pressed")
      @reading = latest
      notebook.note(latest.found)
      drying.hang(latest, picture)
      @proofs_pulled += 1
      scene.remark = :pulled
    }
    else => {}
  }

  @step = next
  @remark = scene.remark
  @weights = scene.weights
  @has_come_round = scene.has_come_round
}

fn draw(edit scene: Scene, pen: CanvasRenderingContext2D) {
  scene.draw(pen, @step)

  // The last proof stays on show until the new one has been peeled away.
  if @step.covers_tray() { return }
  if holding.is_over_tray {
    furniture.draw_reach(pen, holding.hand.at, holding.tool.radius)
  }

  if @proof_pen is some(proof_pen) { scene.draw_proof(proof_pen) }
}
