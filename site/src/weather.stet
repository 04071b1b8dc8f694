// The storm that opens a watch. It lies over the wide sky, and clears to let the bows through.
import browser
import random
import ./arcs { height, width }
import ./canvas
import ./watch

// These are in seconds from when the sky is ready.
const strike_time = 0.6
const clearing_starts = 1.4
const clearing_ends = 4.6

const drop_count = 700

pub view Weather() {
  var is_raining = not Window.matches_media("(prefers-reduced-motion: reduce)")
  var seconds = 0.0

  fn rain(pen: CanvasRenderingContext2D) {
    start = await Window.next_frame()
    var last_frame = start
    while @seconds < clearing_ends {
      now = await Window.next_frame()

      // A hidden tab gets no frames, so a long gap counts as a short one.
      if watch.scene is not none { @seconds += min(now - last_frame, 250.0) / 1000.0 }
      last_frame = now
      pen.clear_rect(0, 0, width, height)
      draw_gloom(pen, cover_at(@seconds))
      draw_lightning(pen, @seconds - strike_time)
      draw_rain(pen, (now - start) / 1000.0, cover_at(@seconds))
    }

    @is_raining = false
  }

  if @is_raining {
    // There are no bows until the sun is out, so the plain sky covers them.
    if watch.scene is some(scene) {
      <canvas
        class="overcast"
        width={width}
        height={height}
        style.opacity={min(1.6 * cover_at(@seconds), 1.0)}
        on.mount={await canvas.show(element, scene.plain.bytes)}
      ></canvas>
    }
    <canvas
      class="rain"
      width={width}
      height={height}
      on.mount={await rain(canvas.pen_of(element))}
    ></canvas>
  }
}

// How much of the storm is left, from 1 down to 0.
fn cover_at(seconds: F64) -> F64 {
  left = ((clearing_ends - seconds) / (clearing_ends - clearing_starts)).clamp(0.0, 1.0)
  left * left * (3.0 - 2.0 * left)
}

// The storm leaves by the right, so the light reaches the bows' feet first.
fn draw_gloom(pen: CanvasRenderingContext2D, cover: F64) {
  gloom = pen.create_linear_gradient(0, 0, width, 0)
  gloom.add_color_stop(0, "rgb(10 15 30 / {0.5 * cover * cover})")
  gloom.add_color_stop(1, "rgb(8 10 24 / {0.72 * cover.sqrt()})")
  pen.fill_style = gloom
  pen.fill_rect(0, 0, width, height)
}

// There's one strike, which fades and doesn't flicker.
fn draw_lightning(pen: CanvasRenderingContext2D, age: F64) {
  if not 0.0 <= age < 1.0 { return }
  glare = (-5.0 * age).exp()
  var rng = random.new(watch.storm)
  var x = 800.0 + 240.0 * rng.float()

  glow = pen.create_radial_gradient(x, 140, 0, x, 140, 560)
  glow.add_color_stop(0, "rgb(190 200 255 / {0.4 * glare})")
  glow.add_color_stop(1, "rgb(190 200 255 / 0)")
  pen.fill_style = glow
  pen.fill_rect(0, 0, width, height)

  pen.stroke_style = "rgb(245 245 255 / {glare})"
  pen.line_width = 2
  pen.begin_path()
  for y in 0..=510 by 10 {
    x += 7.0 * rng.normal()
    pen.line_to(x, y)
  }

  pen.stroke()
}

// The same drops are dealt in every frame, and each is moved by how long it has been falling.
fn draw_rain(pen: CanvasRenderingContext2D, seconds: F64, cover: F64) {
  var rng = random.new(watch.storm)
  pen.stroke_style = "rgb(205 218 240 / 0.3)"
  pen.line_width = 1
  pen.begin_path()
  for _ in 0..(F64(drop_count) * cover).to_int_clamped() {
    length = 10.0 + 26.0 * rng.float()
    fallen = F64(height) * rng.float() + 36.0 * length * seconds
    x = (F64(width) * rng.float() + 0.25 * fallen).floor_mod(F64(width))
    y = fallen.floor_mod(F64(height) + length)
    pen.move_to(x, y)
    pen.line_to(x - 0.25 * length, y - length)
  }

  pen.stroke()
}
