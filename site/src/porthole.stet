// The pixels of one small window of cloud, with or without a bow.
import math { pi }
import random
import vectors { vec3 }
import ./clouds { Clouds, Sky }
import ./spectrum { Hue }
import ./staircase { Strength, brightest }

// The page shows the circle that fits in a square of this many pixels.
pub const side = 288
const byte_count = 3 * side * side

const bow_radius = 480
const unit = 1024

type StrengthOrZero = Int where 0 <= it <= brightest
type NearMiddle = Int where side / 2 - 40 <= it <= side / 2 + 40
type Direction = Int where -unit <= it <= unit

// Where a bow would cross: its middle, which is a rainbow's green, passes through (x, y), and its
// outside is where (out_x, out_y) points.
pub data Crossing { x: NearMiddle, y: NearMiddle, out_x: Direction, out_y: Direction }

pub type Porthole { pub readonly plain: Sky, pub readonly crossing: Crossing }
  claim @plain.bytes.size == byte_count

// Each window of a storm has its own cloud and its own slant, whether or not it gets a bow.
pub fn Porthole.new(storm: Int, number: Int) -> Porthole {
  var rng = random.stream(storm, number)
  cloud = Clouds(rng.next())
  plain = clouds.paint(side, side, (x, y) => {
    thickness = cloud.thickness(1.4 * x, 1.4 * y)
    clouds.mix(vec3(116.0, 124.0, 138.0), vec3(146.0, 150.0, 158.0), thickness) + cloud.blush(x, y)
  })

  slant = (0.1 + 0.8 * rng.float()) * pi
  crossing = Crossing {
    x: side / 2 + rng.between(-40, 40),
    y: side / 2 + rng.between(-40, 40),
    out_x: (F64(unit) * slant.cos()).to_int_clamped(-unit, unit),
    out_y: (F64(-unit) * slant.sin()).to_int_clamped(-unit, unit),
  }

  Porthole { plain, crossing }
}

// What's shown in the window, given the strength of its bow, or none if it's empty. The bow is
// a whole rainbow unless it has a `hue`.
pub fn Porthole.pixels(self, bow: Strength?, hue: Hue? = none) -> List<u8> {
  spec peak = 3 * (@crossing.y * side + @crossing.x) + (hue else :green).channel

  // An empty window is exactly the plain sky, and one with a bow never is.
  claim (result == @plain.bytes) == (bow is none)

  // The crossing, where a bow always shows, is inside the circle that the watcher sees.
  claim is_in_view(peak / 3)

  // A bow is just as strong as it's said to be. It gets there near the middle, and nowhere passes
  // it.
  claim result.size == byte_count
  claim if bow is some(strength) {
    Int(result[peak]) == @plain.bytes[peak] + strength
      and every i, byte in result { (Int(byte) - @plain.bytes[i]).abs() <= strength }
  }

  // A bow of one color lowers nothing, and changes no other color.
  claim if hue is some(only) {
    every i, byte in result {
      if i % 3 == only.channel { byte >= @plain.bytes[i] } else { byte == @plain.bytes[i] }
    }
  }

  // An empty window gets a bow of no strength, or it would give itself away by coming sooner.
  claim Crossing.change.calls.size == byte_count

  strength: StrengthOrZero = bow else 0
  shown =
    List.filled_by(byte_count, i => u8(Int(@plain.bytes[i]) + @crossing.change(i, strength, hue)))
  prove Int(shown[peak]) == @plain.bytes[peak] + strength
  shown
}

pub fn is_in_view(pixel: Int) -> Bool {
  (dx, dy) = (2 * (pixel % side) + 1 - side, 2 * (pixel / side) + 1 - side)
  dx * dx + dy * dy <= side * side
}

// How much a bow changes one byte of the window.
fn Crossing.change(self, byte: Size, strength: StrengthOrZero, hue: Hue?) -> Int {
  require byte < byte_count
  claim -strength <= result <= strength
  claim if byte == 3 * (@y * side + @x) + (hue else :green).channel { result == strength }
  claim if hue is some(only) {
    if byte % 3 == only.channel { result >= 0 } else { result == 0 }
  }

  // A strength of 0 takes no shortcut, which would let an empty window come sooner.
  claim spectrum.tint_of.calls.size == 1 and spectrum.dither.calls.size == 1

  pixel = byte / 3
  tint = spectrum.tint_of(hue, @offset(pixel % side, pixel / side), byte % 3)
  spectrum.dither(tint * strength, pixel)
}

// About how many pixels a point is outside the bow's middle. The second term bends the bow.
fn Crossing.offset(self, x: Int, y: Int) -> Int {
  claim if x == @x and y == @y { result == 0 }

  (dx, dy) = (x - @x, y - @y)
  outward = dx * @out_x + dy * @out_y + (dx * dx + dy * dy) * unit / (2 * bow_radius)
  outward.floor_div(unit)
}
