test "a bow fades gradually from its peak to nothing, with empty sky after it" (
  storm: Int,
  bow: Bow,
) {
  arc = Arc(storm, bow)
  expect arc.strength_at(0.0).is_near(bow.peak, 1e-9) and arc.end <= span - 12
  for along in 1..=span {
    (before, here) = (arc.strength_at(F64(along - 1)), arc.strength_at(F64(along)))
    expect if along < arc.end { 0.0 < here < before } else { here == 0.0 }
    expect before - here < 0.1 * before + 0.1
  }
}

test "the last place with a strength is where the bow falls below it" {
  arc = Arc { bow: :inner, end: 100 }

  // 93.5 × (1.5 / 93.5) ^ (0.5 ^ 1.3) − 1.5 is 15.95.
  expect arc.last_place_with(15.9) == 50 and arc.last_place_with(16.0) == 49
  expect arc.last_place_with(500.0) == 0
}

test "a point on a bow gives back its place" (along: Degrees, bow: Bow) {
  point = point_at(F64(along), bow.radius)
  expect nearest_place(point.x, point.y) == along
}

test "a point beyond either foot goes to that foot" {
  expect nearest_place(600.0, 0.0) == 74
  expect nearest_place(-50.0, 900.0) == 0 and nearest_place(1300.0, 900.0) == span
}

test "where a bow ends varies from storm to storm, so it can't be learned" (bow: Bow) {
  expect Set.of(List.filled_by(200, storm => Arc(storm, bow).end)).size >= 30
}
