// A picture the size of the tray, whose pixels the page works out itself.
import browser
import ../rules/grid { height, width }

pub type Picture {
  pub readonly canvas: OffscreenCanvas,
  pen: OffscreenCanvasRenderingContext2D,
  image: ImageData,
}

pub fn Picture.new() -> Picture {
  canvas = OffscreenCanvas(width, height)
  pen = canvas.get_context("2d") else panic("a new canvas has a 2D context")
  Picture { canvas, pen, image: pen.create_image_data(width, height) }
}

// `paint` gets four bytes for each pixel, as they were last left.
pub fn Picture.repaint(self, paint: pure fn(edit [u8]) uses nothing) {
  @image.data.update(paint)
  @pen.put_image_data(@image, 0, 0)
}
