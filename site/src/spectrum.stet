// The colors across a bow, and how they're added to the sky.

// A change to one of a pixel's channels, as a percentage of the bow's strength.
pub type Tint = Int where -100 <= it <= 100

// Offsets across a bow run from `-reach` inside it to `reach` outside, with green at 0.
pub const reach = 64

const stops: List<(Int, [Int; 3])> = [
  (-64, [0, 0, 0]),
  (-55, [16, 0, 18]),  // These two are the faint fringes inside a real bow.
  (-46, [0, 16, 10]),
  (-38, [22, -4, 40]),
  (-28, [48, -16, 92]),   // Violet
  (-18, [-14, 14, 100]),  // Blue
  (-9, [-30, 70, 52]),
  (0, [-8, 100, -6]),    // Green
  (9, [82, 86, -32]),    // Yellow
  (17, [100, 34, -42]),  // Orange
  (26, [96, -22, -32]),  // Red
  (37, [26, -10, -10]),
  (48, [0, 0, 0]),
  (64, [0, 0, 0]),
]

const tints: List<Tint> = List.filled_by(3 * 2 * reach, i => blend_stops(i / 3 - reach, i % 3))

fn blend_stops(offset: Int, channel: Int) -> Tint {
  next = stops.partition_point(stop => stop.0 <= offset)
  (from, inner) = stops[next - 1]
  (to, outer) = stops[next]
  (inner[channel] * (to - offset) + outer[channel] * (offset - from)) / (to - from)
}

pub type Channel = Int where 0 <= it < 3

pub fn tint_at(offset: Int, channel: Channel) -> Tint {
  claim if offset == 0 and channel == 1 { result == 100 }

  if -reach <= offset < reach { tints[3 * (offset + reach) + channel] } else { 0 }
}

// The colors of a color watch, each of which is one of a pixel's three bytes.
pub table Hue | title: Str | channel: Channel {
  red         | "Red"      | 0
  green       | "Green"    | 1
  blue        | "Blue"     | 2
}

pub fn bow_name(hue: Hue?) -> Text {
  if hue is some(only) { "{only.name} bow" } else { "bow" }
}

// A bow of one color fades to nothing this far either side of its middle.
const hue_reach = 48

// Every color's bow has the same shape, so that their limits can be compared.
fn Hue.tint_at(self, offset: Int, channel: Channel) -> Tint {
  claim result >= 0
  claim if channel != @channel { result == 0 } else if offset == 0 { result == 100 }

  if channel != @channel or not -hue_reach < offset < hue_reach { return 0 }
  height = 100 - 100 * offset * offset / (hue_reach * hue_reach)
  height * height / 100
}

// A bow with no `hue` has the whole spectrum.
pub fn tint_of(hue: Hue?, offset: Int, channel: Channel) -> Tint {
  if hue is some(only) { only.tint_at(offset, channel) } else { tint_at(offset, channel) }
}

// A pixel holds only whole numbers, so a change of 0.3 is made by changing three pixels in ten.
// Plain rounding would give a faint bow sharp edges, which are easier to see than its color.
pub fn dither(hundredths: Int, pixel: Size) -> Int {
  claim hundredths - 100 < 100 * result < hundredths + 100

  (hundredths + scatter(pixel)).floor_div(100)
}

// A number that's fixed for each pixel, but unrelated to its neighbors' numbers.
pub fn scatter(pixel: Size) -> Int {
  claim 0 <= result < 100

  var bits = u32.wrap(pixel) *% 0x9e3779b1
  bits = (bits ^ (bits >> 15)) *% 0x85ebca6b
  Int((bits ^ (bits >> 13)) % 100)
}

expect [tint_at(26, 0), tint_at(26, 1), tint_at(26, 2)] == [96, -22, -32]
expect tint_at(-23, 2) == 96
expect tint_at(-65, 2) == 0 and tint_at(64, 0) == 0

test "dithering keeps the average of a change that's too small for one pixel" {
  expect 2_800 < List.filled_by(10_000, pixel => dither(30, pixel)).sum() < 3_200
  expect -3_200 < List.filled_by(10_000, pixel => dither(-30, pixel)).sum() < -2_800
}
