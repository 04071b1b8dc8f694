// What one answered window really held.
import ./contrast
import ./porthole { Porthole }
import ./round { Answer }
import ./spectrum { Hue }

pub data Evidence { plain: List<u8>, shown: List<u8>, boosted: List<u8>, changed_pixels: Int }

// An empty window is boosted just as much as its bow would have been.
pub fn Evidence.of(window: Porthole, answer: Answer, hue: Hue? = none) -> Evidence {
  claim (result.boosted == result.plain) == not answer.outcome.has_bow
  claim contrast.is_faithful(window.plain, result.shown, result.boosted)

  // The report shows the very pixels that were answered, and counts none in an empty window.
  claim result.plain == window.plain.bytes and result.shown == window.pixels(answer.bow(), hue: hue)
  claim (result.changed_pixels == 0) == not answer.outcome.has_bow

  shown = window.pixels(answer.bow(), hue: hue)
  gain = contrast.gain_for(F64(answer.strength))
  Evidence {
    plain: window.plain.bytes,
    shown,
    boosted: contrast.boost(window.plain, shown, _ => gain),
    changed_pixels: count_changed(window.plain.bytes, shown),
  }
}

// The corners of the square are never shown, so they don't count.
fn count_changed(plain: [u8], shown: [u8]) -> Int {
  require shown.size == plain.size == 3 * porthole.side * porthole.side
  claim (result == 0) == looks_same(plain, shown, plain.size / 3)

  var changed = 0
  for pixel in 0..plain.size / 3 {
    first = 3 * pixel
    is_same = plain[first..first + 3] == shown[first..first + 3]
    if porthole.is_in_view(pixel) and not is_same { changed += 1 }
  }

  changed
}

spec fn looks_same(plain: [u8], shown: [u8], pixels: Int) -> Bool {
  every i in 0..3 * pixels { plain[i] == shown[i] or not porthole.is_in_view(i / 3) }
}

test "only pixels inside the circle are counted, and each of them once" {
  plain = List.filled(3 * 288 * 288, u8(100))
  var shown = copy plain
  middle = 3 * (144 * 288 + 144)
  for byte in [0, middle, middle + 1, middle + 5] { shown[byte] = 101 }
  expect count_changed(plain, shown) == 2

  // A circle of radius 144 has an area of 65,144.
  expect 65_100 < count_changed(plain, List.filled(plain.size, u8(0))) < 65_200
}

test "an empty window of any color stays the plain sky, and a bow is boosted in its own color" {
  (hue, channel) = each((Hue.red, 0), (Hue.green, 1), (Hue.blue, 2))
  window = Porthole(7, 1)
  empty = Evidence.of(window, Answer { outcome: :imagined, strength: 9 }, hue: hue)
  expect empty.shown == window.plain.bytes and empty.boosted == window.plain.bytes

  bow = Evidence.of(window, Answer { outcome: :found, strength: 9 }, hue: hue)
  var most = [0; 3]
  for i, level in bow.boosted {
    most[i % 3] = max(most[i % 3], (Int(level) - bow.plain[i]).abs())
  }

  expect most[channel] == 72 and most.sum() == 72
}
