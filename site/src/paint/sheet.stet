// Draws the roller and the paper, as they pass over the tray.
import browser
import ./picture { Picture }
import ../rules/grid { height, width }
import ../rules/ink { RollerInk }
import ../rules/noise { eased }

table colors_of(carried: RollerInk) -> List<Text> {
  :blend  => ["#3f62ad", "#c2476d", "#d99a3e", "#4a7d8c", "#a8497f"]
  :indigo => ["#3f62ad"]
  :rose   => ["#c2476d"]
  :gold   => ["#d99a3e"]
}

pub fn draw_roller(pen: CanvasRenderingContext2D, y: F64, carried: RollerInk) {
  inks = pen.create_linear_gradient(0, 0, width, 0)
  for at, color in colors_of(carried) { inks.add_color_stop(F64(at) / 4.0, color) }

  roundness = pen.create_linear_gradient(0, y - 24.0, 0, y + 24.0)
  for at, color in ["#0008", "#fff6", "#0000", "#0006", "#000c"] {
    roundness.add_color_stop(F64(at) / 4.0, color)
  }

  pen.fill_style = "#0006"
  pen.fill_rect(14, y, width - 22, 36)
  pen.begin_path()
  pen.round_rect(8, y - 24.0, width - 16, 48, 7)
  for style in [inks, roundness] {
    pen.fill_style = style
    pen.fill()
  }
}

pub fn draw_falling(pen: CanvasRenderingContext2D, share: F64) {
  bottom = F64(height) * eased(share)
  pen.fill_style = "#0005"
  pen.fill_rect(0, 0, width, bottom + 22.0)
  pen.fill_style = "#eae5da"
  pen.fill_rect(0, 0, width, bottom)
}

// The sheet turns over like the page of a book, which is what brings its print the right way round.
pub fn draw_folded(pen: CanvasRenderingContext2D, back: Picture, front: Picture, fold: F64) {
  fade(pen, fold, fold - 36.0, 0.5)
  pen.save()
  pen.begin_path()
  pen.rect(fold, 0, width, height)
  pen.clip()
  pen.draw_image(back.canvas, 0, 0)
  if fold > 0.0 {
    fade(pen, 2.0 * fold, 2.0 * fold + 30.0, 0.35)
    pen.draw_image(front.canvas, 2.0 * fold - F64(width), 0)
    fade(pen, fold, fold + min(fold, 46.0), 0.4)
  }

  pen.restore()
}

// A shadow that's darkest at one column, and gone by another.
fn fade(pen: CanvasRenderingContext2D, from: F64, to: F64, darkness: F64) {
  shadow = pen.create_linear_gradient(from, 0, to, 0)
  shadow.add_color_stop(0, "rgb(30 18 8 / {darkness})")
  shadow.add_color_stop(0.35, "rgb(30 18 8 / {darkness / 3.0})")
  shadow.add_color_stop(1, "rgb(30 18 8 / 0)")
  pen.fill_style = shadow
  pen.fill_rect(min(from, to), 0, (to - from).abs(), height)
}
