// Steps that the scripts share. Each check ends the script if the screen isn't as it should be.
import /site/src/arcs { Arc, Bow }
import /site/src/evidence { Evidence }
import /site/src/panorama
import /site/src/porthole { Porthole, side }
import /site/src/round { Answer }
import ./chromium { Browser, give_up }

// Both bows are marked here.
const mark = 60

// The hills and their trees are all below this row of the wide sky.
const skyline = 450

pub fn storm_of(edit browser: Browser) -> Int {
  browser.text(".storm-number").strip_prefix("Storm ")?.to_int() else panic("no storm is named")
}

pub fn mark_bows(edit browser: Browser) {
  browser.slide("Place on the inner bow", mark)
  browser.click("It ends here")
  browser.slide("Place on the outer bow", mark)
  browser.click("It ends here")
}

// Call this before a marker has been moved, while it's still down among the hills.
pub fn check_sky(edit browser: Browser, storm: Int) {
  browser.wait_for(".sky")
  shown = panorama.with_bows(panorama.plain(storm).bytes, storm)
  check_screen(edit browser, "the wide sky", ".stage", shown, is_open_sky)
}

// The stage's corners are rounded.
fn is_open_sky(x: Int, y: Int) -> Bool { y < skyline and (y >= 12 or 12 <= x < arcs.width - 12) }

pub fn check_report(edit browser: Browser, storm: Int, answers: [Answer]) {
  for number, answer in answers { check_tile(edit browser, storm, number, answer) }

  plain = panorama.plain(storm)
  shown = panorama.with_bows(plain.bytes, storm)
  notes = Bow.all.flat_map(bow => {
    [mark, Arc(storm, bow).end].map(place => arcs.point_at(F64(place), bow.radius))
  })

  for (boost, pixels) in [(100, panorama.boosted(plain, shown, storm)), (0, shown)] {
    browser.slide("Contrast boost", boost)
    browser.wait_for_paint(".stage .boosted")
    check_screen(edit browser, "the sky with a boost of {boost}", ".stage", pixels, (x, y) => {
      is_open_sky(x, y) and notes.all(note => (F64(x) - note.x).hypot(F64(y) - note.y) > 80.0)
    })
  }
}

fn check_tile(edit browser: Browser, storm: Int, number: Int, answer: Answer) {
  window = Porthole(storm, number)
  expected = Evidence.of(window, answer)
  (name, tile) = ("window {number + 1}", ".gallery li:nth-child({number + 1})")

  // A tile is scaled down, so this just asks whether it's much greener where a bow would cross.
  browser.wait_for_paint("{tile} .boosted")
  small = browser.screenshot("{tile} .layers")
  (x, y) = (window.crossing.x, window.crossing.y)
  green = small.bytes[3 * (y * small.width / side * small.width + x * small.width / side) + 1]
  lift = Int(green) - window.plain.bytes[3 * (y * side + x) + 1]
  is_right = if answer.outcome.has_bow { lift > 40 } else { lift.abs() <= 3 }
  if not is_right {
    give_up("{name} was {answer.outcome.name}, and its tile is {lift} greener")
  }

  // A few are opened for a closer look, which isn't scaled.
  if number % 8 != 0 { return }
  label = browser.run("label", ["{tile} button"])
  browser.click(label)
  check_window(edit browser, "{name}'s plain sky", "[aria-label='The plain sky']", expected.plain)
  check_window(
    edit browser,
    "{name} as shown",
    "[aria-label='What you were shown']",
    expected.shown,
  )
  check_window(edit browser, "{name} boosted", "[aria-label='Boosted']", expected.boosted)
  browser.click("Close")
}

// A window's rim is blended with what's behind it, so the outermost pixels are left out.
pub fn check_window(edit browser: Browser, what: Str, selector: Str, pixels: [u8]) {
  check_screen(edit browser, what, selector, pixels, (x, y) => {
    F64(x - side / 2).hypot(F64(y - side / 2)) < F64(side / 2 - 3)
  })
}

// The screen has to show exactly `pixels`, at their own size, wherever `counts` says so.
fn check_screen(
  edit browser: Browser,
  what: Str,
  selector: Str,
  pixels: [u8],
  counts: fn(Int, Int) -> Bool,
) {
  screen = browser.screenshot(selector)
  if screen.bytes.size != pixels.size {
    give_up("{what} is the wrong size, at {screen.width} across")
  }

  for i, level in screen.bytes {
    (x, y) = (i / 3 % screen.width, i / 3 / screen.width)
    if level != pixels[i] and counts(x, y) {
      give_up("{what} has {level} on the screen at ({x}, {y}), where {pixels[i]} was computed")
    }
  }
}
