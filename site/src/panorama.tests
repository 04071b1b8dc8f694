const storm = 11

fn gray_with_bows() -> List<u8> { with_bows(List.filled(3 * width * height, u8(100)), storm) }

fn changes_at(sky: [u8], along: Int, radius: F64) -> List<Int> {
  point = arcs.point_at(F64(along), radius)
  pixel = point.y.round().to_int_clamped() * width + point.x.round().to_int_clamped()
  List.filled_by(3, channel => Int(sky[3 * pixel + channel]) - 100)
}

test "each bow is drawn at the strength that's reported for it, and is gone after its end" {
  sky = gray_with_bows()
  for bow in Bow.all {
    arc = Arc(storm, bow)
    for along in 0..=arcs.span {
      strength = arc.strength_at(F64(along))
      green = changes_at(sky, along, bow.radius)[1]
      expect F64(green).is_near(strength, 1.0 + 0.04 * strength)
      if along <= arc.end { continue }
      for across in -50..=50 {
        if across.abs() > 40 and bow == :inner { continue }
        expect changes_at(sky, along, bow.radius + F64(across)) == [0, 0, 0]
      }
    }
  }
}

test "the two bows turn their red sides to each other" {
  sky = gray_with_bows()
  [red, _, blue] = changes_at(sky, 10, Bow.inner.radius + 14.0) else panic("three channels")
  expect red > 50 and blue < 0
  [outer_red, _, outer_blue] = changes_at(sky, 10, Bow.outer.radius - 20.0) else panic("three")
  expect outer_red > 20 and outer_blue < 0
}

test "each storm has a sky of its own" { expect plain(storm) != plain(storm + 1) }
