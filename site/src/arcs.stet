// Where the two bows stand in the wide sky, and how each fades along its length.
import random

pub const width = 1200
pub const height = 580

// Both bows circle the point opposite the sun, which is below the horizon.
const center_x = 600.0
const center_y = 630.0

// The bows clear the hills this many degrees round from the left.
const foot_angle = 16.0

// A place on a bow, in degrees from its left foot.
pub const span = 148
pub type Degrees = Int where 0 <= it <= span

// `peak` is the strength at the foot. `spread` is how many pixels one step of the spectrum covers,
// and is negative for the outer bow, whose colors are reversed by a second reflection.
pub table Bow | label: Str  | radius: F64 | spread: F64 | peak: F64 {
  inner       | "inner bow" | 460.0       | 0.56        | 92.0
  outer       | "outer bow" | 558.0       | -0.8        | 40.0
}

// A bow, and the place where the last of it is gone.
pub data Arc { bow: Bow, end: Degrees } where end > 0

// Each storm ends its bows somewhere else, so the last storm's marks are no help.
pub fn Arc.new(storm: Int, bow: Bow) -> Arc {
  var rng = random.stream(storm, -1 - Int(bow))
  Arc { bow, end: if bow == :inner { rng.between(104, 136) } else { rng.between(84, 126) } }
}

// The strength falls by about the same ratio with each degree, which looks like an even fade. It's
// worked out `tail` too high and then lowered, so that it really does reach nothing.
const tail = 1.5

pub fn Arc.strength_at(self, along: F64) -> F64 {
  if along >= F64(@end) { return 0.0 }
  progress = (max(along, 0.0) / F64(@end)).pow(1.3)
  (@bow.peak + tail) * (tail / (@bow.peak + tail)).pow(progress) - tail
}

// The last place where the bow is at least this strong, or its foot if it never is.
pub fn Arc.last_place_with(self, strength: F64) -> Degrees {
  for along in reverse 0..=@end {
    if @strength_at(F64(along)) >= strength { return along }
  }

  0
}

pub data Point { x: F64, y: F64 }

pub fn point_at(along: F64, radius: F64) -> Point {
  angle = (along + foot_angle).to_radians()
  Point { x: center_x - radius * angle.cos(), y: center_y - radius * angle.sin() }
}

pub fn radius_of(x: F64, y: F64) -> F64 {
  (dx, dy) = (x - center_x, y - center_y)
  (dx * dx + dy * dy).sqrt()
}

// A point that's below the center counts as level with it, so a drag never jumps to the other foot.
pub fn along_of(x: F64, y: F64) -> F64 {
  max(center_y - y, 1.0).atan2(center_x - x).to_degrees() - foot_angle
}

pub fn nearest_place(x: F64, y: F64) -> Degrees { along_of(x, y).round().to_int_clamped(0, span) }

// How many degrees a bow is turned clockwise from level at a place.
pub fn tilt_at(place: Int) -> F64 { F64(place) + foot_angle - 90.0 }
