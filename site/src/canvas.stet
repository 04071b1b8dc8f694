// Moves computed pixels onto a canvas.
import browser

pub fn pen_of(canvas: HTMLCanvasElement) -> CanvasRenderingContext2D {
  canvas.get_context("2d") else panic("this browser has no 2D canvas")
}

// `colors` has three bytes for each pixel. They're written as they are, with no blending.
pub fn put(canvas: HTMLCanvasElement, colors: [u8]) {
  var opaque = List.filled(colors.size / 3 * 4, u8(255))
  for i, level in colors { opaque[i + i / 3] = level }
  pen_of(canvas).put_image_data(ImageData(opaque, canvas.width), 0, 0)
}
