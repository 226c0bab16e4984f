import browser
import time { Date }
import ./rules/grid
import ./rules/invitation { Invitation }
import ./scene { Scene }

const sample = Invitation {
  first: "Nora",
  second: "Elias",
  date: Date { year: 2027, month: 6, day: 12 },
  seed: 7,
}

fn show(canvas: HTMLCanvasElement) {
  pen = canvas.get_context("2d") else return
  Scene(sample).draw(pen)
}

view Page() {
  <main>
    <h1>"What the Lead Remembers"</h1>
    <canvas id="tray" width={grid.width} height={grid.height} on.mount={show(element)}></canvas>
  </main>
}
