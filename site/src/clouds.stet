// Paints cloud. Nothing here knows about bows, so a plain sky can't hint at whether it'll get one.
import vectors { Vec3, vec3 }
import extra/perlin { Noise }
import ./spectrum

// Red, green and blue, each from 0 to 255.
pub type Color = Vec3<F64>

// A sky stays this far from black and white, so there's always room to add a bow to it.
pub const headroom = 24

// Three bytes for each pixel, row by row.
pub type Sky { pub readonly bytes: List<u8> }
  claim every byte in @bytes { headroom <= byte <= 255 - headroom }

pub type Clouds { billows: Noise, eddies: Noise, warmth: Noise, rosiness: Noise }

pub fn Clouds.new(seed: u64) -> Clouds {
  Clouds {
    billows: Noise { grid_spacing: 260.0, seed, octaves: 6, gain: 0.52 },
    eddies: Noise { grid_spacing: 150.0, seed: seed +% 1 },
    warmth: Noise { grid_spacing: 120.0, seed: seed +% 2 },
    rosiness: Noise { grid_spacing: 90.0, seed: seed +% 3 },
  }
}

// How thick the cloud is at a point, from about -1 to 1. It's stretched along the wind.
pub fn Clouds.thickness(self, x: F64, y: F64) -> F64 {
  swirl = 16.0 * @eddies.sample(x, y)
  1.6 * @billows.sample(x + swirl, 1.7 * y - swirl)
}

// Real cloud is never quite gray. These hints of color are what a hopeful eye makes bows out of.
pub fn Clouds.blush(self, x: F64, y: F64) -> Color {
  vec3(1.0, 0.1, -1.2).scale(2.4 * @warmth.sample(x, y))
    + vec3(1.0, -0.6, 0.6).scale(1.4 * @rosiness.sample(x, y))
}

pub fn mix(from: Color, to: Color, share: F64) -> Color { from + (to - from).scale(share) }

// Cloud is smooth and slow to compute, so it's sampled this many pixels apart and blended between.
const spacing = 4

pub fn paint(width: u16, height: u16, color_at: fn(F64, F64) -> Color) -> Sky {
  claim result.bytes.size == 3 * width * height

  columns = Int(width) / spacing + 2
  var samples = List<F64>()
  for row in 0..Int(height) / spacing + 2 {
    for column in 0..columns {
      color = color_at(F64(column * spacing), F64(row * spacing))
      samples.extend([color.x, color.y, color.z])
    }
  }

  bytes = List.filled_by(3 * Int(width) * height, i => {
    pixel = i / 3
    level = blend(samples, columns, pixel % width, pixel / width, i % 3) + grain(pixel)
    u8(level.to_int_clamped(headroom, 255 - headroom))
  })

  Sky { bytes }
}

fn blend(samples: [F64], columns: Int, x: Int, y: Int, channel: Int) -> F64 {
  above = 3 * (y / spacing * columns + x / spacing) + channel
  below = above + 3 * columns
  across = F64(x % spacing) / F64(spacing)
  top = samples[above] + (samples[above + 3] - samples[above]) * across
  bottom = samples[below] + (samples[below + 3] - samples[below]) * across
  top + (bottom - top) * F64(y % spacing) / F64(spacing)
}

// A little grain hides the steps between one level and the next. The offset keeps it unrelated to
// a bow's dithering.
fn grain(pixel: Size) -> F64 { F64(spectrum.scatter(pixel + 5_000_000)) * 0.03 - 1.0 }

test "a sky follows the colors that it's given, but keeps its headroom" {
  sky = paint(40, 20, (x, y) => vec3(100.0 + 2.0 * x, 50.0 + 5.0 * y, 999.0))
  at = 3 * (7 * 40 + 13)
  expect 125 <= sky.bytes[at] <= 127 and 84 <= sky.bytes[at + 1] <= 86
  expect sky.bytes[at + 2] == 231
}
