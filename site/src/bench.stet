// Runs the scene, a frame at a time. The scene is megabytes that change at every tick, so it
// belongs to the frame loop, which copies into vars just what the rest of the page shows.
import browser
import time { Date }
import ./holding
import ./paint/furniture
import ./remarks { Remark }
import ./rules/invitation { Invitation }
import ./rules/physics { ticks_a_second }
import ./scene { Scene }

const sample = Invitation {
  first: "Nora",
  second: "Elias",
  date: Date { year: 2027, month: 6, day: 12 },
  seed: 7,
}

// A slow device runs the tray in slow motion, since catching up would only slow it more.
const most_ticks_a_frame = 3.0

pub var remark = Remark.fresh

pub fn run(canvas: HTMLCanvasElement) {
  pen = canvas.get_context("2d") else return
  var scene = Scene(sample)
  var last_frame = await Window.next_frame(), ticks_due = 0.5
  loop {
    scene.draw(pen)
    if holding.is_over_tray {
      furniture.draw_reach(pen, holding.hand.at, holding.tool.radius)
    }

    now = await Window.next_frame()
    ticks_due += min((now - last_frame) * F64(ticks_a_second) / 1000.0, most_ticks_a_frame)
    last_frame = now
    while ticks_due >= 1.0 {
      ticks_due -= 1.0
      scene.advance(holding.take_dabs())
    }

    @remark = scene.remark
  }
}
