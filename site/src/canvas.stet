// Moves computed pixels onto a canvas.
import browser
import ./porthole { side }

pub fn pen_of(canvas: HTMLCanvasElement) -> CanvasRenderingContext2D {
  canvas.get_context("2d") else panic("this browser has no 2D canvas")
}

// `colors` has three bytes for each pixel. They're written as they are, with no blending.
pub fn put(canvas: HTMLCanvasElement, colors: [u8]) {
  var opaque = List.filled(colors.size / 3 * 4, u8(255))
  for i, level in colors { opaque[i + i / 3] = level }
  pen_of(canvas).put_image_data(ImageData(opaque, canvas.width), 0, 0)
}

// One window of cloud. It's painted when it appears, so give it a key if its pixels may change.
pub view Pane(pixels: List<u8>, ...canvas) {
  <canvas class="pane" width={side} height={side} on.mount={put(element, pixels)} ...></canvas>
}
