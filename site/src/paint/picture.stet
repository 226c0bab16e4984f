// A picture the size of the tray, whose pixels the page works out itself.
import browser
import ../engine { Strip }
import ../rules/grid { height, width }

pub type Picture { pub readonly canvas: OffscreenCanvas, pen: OffscreenCanvasRenderingContext2D }

pub fn Picture.new(first: Strip) -> Picture {
  canvas = OffscreenCanvas(width, height)
  pen = canvas.get_context("2d") else panic("a new canvas has a 2D context")
  picture = Picture { canvas, pen }
  picture.update(first)
  picture
}

pub fn Picture.update(self, strip: Strip) {
  @pen.put_image_data(ImageData(Uint8ClampedArray(strip.pixels), width), 0, strip.top)
}
