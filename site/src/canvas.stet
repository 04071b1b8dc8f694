// Moves computed pixels onto a canvas.
import browser
import ./porthole { side }

pub fn pen_of(canvas: HTMLCanvasElement) -> CanvasRenderingContext2D {
  canvas.get_context("2d") else panic("this browser has no 2D canvas")
}

// A browser wipes its canvases when its graphics process restarts, so this paints now and again
// after each wipe. It never returns, and ends with the `on.mount` that awaits it.
pub fn keep_painted(canvas: HTMLCanvasElement, paint: fn(CanvasRenderingContext2D)) {
  loop {
    paint(pen_of(canvas))
    _ = await canvas.next_contextrestored()
  }
}

// `colors` has three bytes for each pixel. They're written as they are, with no blending.
pub fn show(canvas: HTMLCanvasElement, colors: [u8]) {
  await keep_painted(
    canvas,
    pen => pen.put_image_data(ImageData(opaque(colors), canvas.width), 0, 0),
  )
}

// A canvas takes four bytes for each pixel, of which the last is its opacity.
fn opaque(colors: [u8]) -> List<u8> {
  claim result.size == colors.size / 3 * 4
  claim every i, byte in result {
    byte == if i % 4 == 3 { 255 } else { colors[i / 4 * 3 + i % 4] }
  }

  var bytes = List.filled(colors.size / 3 * 4, u8(255))
  for i, level in colors { bytes[i + i / 3] = level }
  bytes
}

// One window of cloud. It's painted when it appears, so give it a key if its pixels may change.
pub view Pane(pixels: List<u8>, ...canvas) {
  <canvas
    class="pane"
    width={side}
    height={side}
    on.mount={await show(element, pixels)}
    ...
  ></canvas>
}
