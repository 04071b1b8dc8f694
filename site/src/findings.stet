// Puts into words how a mark compares with the bow that was really there.
import ./arcs { Arc, Degrees }
import ./scoring { Limit }

// A mark this close to where the windows put someone's limit counts as agreeing with them.
const leeway = 8

pub fn about_mark(arc: Arc, mark: Degrees) -> Text {
  followed = "You followed it to {mark}°"
  if mark > arc.end {
    "{followed}, but it had ended at {arc.end}°. The last {mark - arc.end}° were plain cloud."
  } else if mark == arc.end {
    "{followed}, which is just where it ends."
  } else {
    strength = arc.strength_at(F64(mark)).to_fixed(1)
    "{followed}, where its strength was {strength}. It went on to {arc.end}°."
  }
}

pub fn against_windows(arc: Arc, mark: Degrees, limit: Limit) -> Text {
  reach = arc.last_place_with(F64(limit) / 10.0)
  comparison = if mark > reach + leeway or mark > arc.end {
    "so some of that was probably wishing"
  } else if mark < reach - leeway {
    "so you may have stopped early, or the sky was small on your screen"
  } else {
    "which agrees with your mark"
  }

  "Going by the windows, you can see it to about {reach}°, {comparison}."
}

// This bow's strength is 15.95 at 50°.
test "a mark is set against the bow's real end" {
  arc = Arc { bow: :inner, end: 100 }
  expect about_mark(arc, 0)
    == "You followed it to 0°, where its strength was 92.0. It went on to 100°."
  expect about_mark(arc, 100) == "You followed it to 100°, which is just where it ends."
  expect about_mark(arc, 112)
    == "You followed it to 112°, but it had ended at 100°. The last 12° were plain cloud."
}

test "a mark is set against the limit that the windows found" {
  arc = Arc { bow: :inner, end: 100 }
  expect against_windows(arc, 42, 159)
    == "Going by the windows, you can see it to about 50°, which agrees with your mark."
  expect against_windows(arc, 58, 159).ends_with("agrees with your mark.")
  expect against_windows(arc, 41, 159)
    .ends_with("so you may have stopped early, or the sky was small on your screen.")
  expect against_windows(arc, 59, 159).ends_with("probably wishing.")
}
