fn changes_at(porthole: Porthole, shown: [u8], x: Int, y: Int) -> List<Int> {
  first = 3 * (y * side + x)
  List.filled_by(3, channel => Int(shown[first + channel]) - porthole.plain.bytes[first + channel])
}

test "even the faintest bow changes thousands of pixels inside the circle that's shown" {
  porthole = Porthole(7, each(0..4))
  shown = porthole.pixels(1)
  var changed = 0
  for y in 0..side {
    for x in 0..side {
      is_inside = F64(x - side / 2).hypot(F64(y - side / 2)) < F64(side / 2)
      if is_inside and changes_at(porthole, shown, x, y) != [0, 0, 0] { changed += 1 }
    }
  }

  expect changed > 10_000
  expect porthole.pixels(none) == porthole.plain.bytes
}

test "a bow is red outside and blue inside, bends down, and leaves the rest of the sky alone" {
  crossing = Crossing { x: 144, y: 144, out_x: 0, out_y: -unit }
  porthole = Porthole { ..Porthole(7, 0), crossing }
  shown = porthole.pixels(24)
  expect changes_at(porthole, shown, 144, 144 - 26)[0] >= 23
  expect changes_at(porthole, shown, 144, 144 + 19)[2] >= 23
  expect changes_at(porthole, shown, 244, 154)[1] == 24
  expect changes_at(porthole, shown, 144, 40) == [0, 0, 0]
}

test "a bow of one color raises only that color, by exactly its strength at most" {
  (hue, channel) = each((Hue.red, 0), (Hue.green, 1), (Hue.blue, 2))
  strength = each(1, 9, 24)
  porthole = Porthole(7, channel)
  shown = porthole.pixels(strength, hue: hue)
  var raised = 0, at_strength = 0
  for pixel in 0..side * side {
    changes = changes_at(porthole, shown, pixel % side, pixel / side)
    expect 0 <= changes[channel] <= strength and changes.sum(it => it.abs()) == changes[channel]
    if is_in_view(pixel) and changes[channel] > 0 { raised += 1 }
    if is_in_view(pixel) and changes[channel] == strength { at_strength += 1 }
  }

  expect at_strength > 0 and raised > 10_000
}

test "a bow of one color is one soft arc, of the same shape in every color" {
  crossing = Crossing { x: 144, y: 144, out_x: 0, out_y: -unit }
  porthole = Porthole { ..Porthole(7, 0), crossing }
  shown = Hue.all.map(hue => porthole.pixels(24, hue: hue))
  across = List.filled_by(side, y => changes_at(porthole, shown[0], 144, y)[0])
  for y in 1..side {
    // Dithering can add or take off 1.
    rise = if y <= 144 { across[y] - across[y - 1] } else { across[y - 1] - across[y] }
    expect -1 <= rise <= 2
    expect changes_at(porthole, shown[1], 144, y)[1] == across[y]
    expect changes_at(porthole, shown[2], 144, y)[2] == across[y]
  }

  expect across[144] == 24 and across[..90].sum() == 0 and across[198..].sum() == 0
  expect changes_at(porthole, shown[0], 244, 154)[0] == 24
}

test "a window's cloud comes back the same, and differs from every other's" {
  expect Porthole(7, 3) == Porthole(7, 3)
  expect Porthole(7, 3).plain != Porthole(7, 4).plain
  expect Porthole(7, 3).plain != Porthole(8, 3).plain
}

test "a bow's place and slant vary from window to window" {
  crossings = List.filled_by(8, number => Porthole(7, number).crossing)
  expect Set.of(crossings.map(crossing => crossing.x)).size >= 6
  expect Set.of(crossings.map(crossing => crossing.y)).size >= 6
  expect Set.of(crossings.map(crossing => crossing.out_x)).size == 8
}
