// The things round the tray that are drawn as shapes.
import browser
import math { tau }
import ../rules/grid { Point, height, rim, width }

pub fn draw_wall(pen: CanvasRenderingContext2D) {
  brass = pen.create_linear_gradient(0, 0, 512, 680)
  for (at, color) in [
    (0.0, "#8d7040"), (0.22, "#d2b273"), (0.5, "#7d6135"), (0.8, "#a5854c"), (1.0, "#54401f"),
  ] {
    brass.add_color_stop(at, color)
  }

  pen.stroke_style = brass
  outline(pen, F64(rim) / 2.0, F64(rim))
  pen.stroke_style = "rgb(255 240 200 / 0.35)"
  outline(pen, 2.5, 1.0)
  pen.stroke_style = "rgb(30 18 4 / 0.55)"
  outline(pen, F64(rim) - 1.5, 3.0)
}

fn outline(pen: CanvasRenderingContext2D, inset: F64, thickness: F64) {
  pen.line_width = thickness
  pen.stroke_rect(inset, inset, F64(width) - 2.0 * inset, F64(height) - 2.0 * inset)
}

// A ring that shows how far the tool reaches.
pub fn draw_reach(pen: CanvasRenderingContext2D, at: Point, radius: F64) {
  pen.stroke_style = "rgb(255 244 220 / 0.45)"
  pen.line_width = 1
  pen.begin_path()
  pen.arc(at.x, at.y, radius, 0, tau)
  pen.stroke()
}
