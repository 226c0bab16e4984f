// A picture the size of the tray, whose pixels the page works out itself.
import browser
import codec
import ../engine { Strip }
import ../rules/grid { height, width }

pub type Picture { pub readonly canvas: OffscreenCanvas, pen: OffscreenCanvasRenderingContext2D }

pub fn Picture.new(first: Strip) -> Picture {
  canvas = OffscreenCanvas(width, height)
  pen = canvas.get_context("2d") else panic("a new canvas has a 2D context")
  picture = Picture { canvas, pen }
  picture.update(first)
  picture
}

pub fn Picture.update(self, strip: Strip) {
  @pen.put_image_data(ImageData(Uint8ClampedArray(strip.pixels), width), 0, strip.top)
}

// A blob would be made in the browser's idle time, which a busy tray can put off for seconds.
pub fn Picture.to_png(self) -> File {
  canvas = document.create_element("canvas")
  canvas.width = width
  canvas.height = height
  pen = canvas.get_context("2d") else panic("a new canvas has a 2D context")
  pen.draw_image(@canvas, 0, 0)
  address = canvas.to_data_url("image/png").as_text() else panic("an address is text")
  bytes = codec.from_base64(address.cut(',').1 else "") else panic("a data address has base64")
  Files.from_bytes("proof.png", "image/png", bytes)
}
