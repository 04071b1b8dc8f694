// Steps that the scripts share. Each check ends the script if the screen isn't as it should be.
import /site/src/arcs { Arc, Bow }
import /site/src/evidence { Evidence }
import /site/src/panorama
import /site/src/porthole { Porthole, side }
import /site/src/round { Answer, Round, window_count }
import /site/src/spectrum { Hue }
import /site/src/turns
import ./chromium { Browser, Picture, fail_script }

// Both bows are marked here.
const mark = 60

// The hills and their trees are all below this row of the wide sky.
const skyline = 450

pub fn storm_of(edit browser: Browser) -> Int {
  browser.text(".storm-number").strip_prefix("Storm ")?.to_int() else panic("no storm is named")
}

pub fn mark_bows(edit browser: Browser) {
  browser.slide("Place on the inner bow", mark)
  browser.click("It ends here")
  browser.slide("Place on the outer bow", mark)
  browser.click("It ends here")
}

pub fn say_yes_to_all(edit browser: Browser, storm: Int) -> Round {
  _ = browser.run("hurryTimers")
  browser.click("Open the first window")
  var round = Round(storm)
  while not round.is_over() {
    browser.wait_for(".eyepiece:not(.shut)")
    browser.click("A bow")
    round.answer(true)
  }

  round
}

// Call this before a marker has been moved, while it's still down among the hills.
pub fn check_sky(edit browser: Browser, storm: Int) {
  browser.wait_for(".sky")
  shown = panorama.with_bows(panorama.plain(storm).bytes, storm)
  sky = Picture { width: arcs.width, bytes: shown }
  check_screen(edit browser, "the wide sky", ".stage", sky, is_open_sky)
}

// The stage's corners are rounded.
fn is_open_sky(x: Int, y: Int) -> Bool { y < skyline and (y >= 12 or 12 <= x < arcs.width - 12) }

pub fn check_examples(edit browser: Browser, storm: Int) {
  example = Porthole(storm, window_count)
  check_window(edit browser, "the example bow", "figure:first-child .pane", example.pixels(14))
  check_window(edit browser, "the example cloud", "figure:last-child .pane", example.plain.bytes)
}

pub fn check_report(edit browser: Browser, storm: Int, answers: [Answer]) {
  for turn, answer in answers { check_tile(edit browser, storm, none, turn, answer) }

  plain = panorama.plain(storm)
  shown = panorama.with_bows(plain.bytes, storm)
  notes = Bow.all.flat_map(bow => {
    [mark, Arc(storm, bow).end].map(place => arcs.point_at(F64(place), bow.radius))
  })

  for (boost, pixels) in [(100, panorama.boosted(plain, shown, storm)), (0, shown)] {
    browser.slide("Contrast boost", boost)
    browser.wait_for_paint(".stage .boosted")
    sky = Picture { width: arcs.width, bytes: pixels }
    check_screen(edit browser, "the sky with a boost of {boost}", ".stage", sky, (x, y) => {
      is_open_sky(x, y) and notes.all(note => (F64(x) - note.x).hypot(F64(y) - note.y) > 80.0)
    })
  }
}

// Windows with a bow and without all have to have the markup that the first of their `group` had.
pub fn check_no_hint<G: Key + Copy + Owned>(
  edit browser: Browser,
  edit first: Map<G, Text>,
  group: G,
  number: Int,
  strength: Int,
  is_on_offer: Bool,
) {
  markup = browser.run("unexplainedMarkup", ["{number}", "{strength}", "{is_on_offer}"])
  expected = first.get_or_insert(group, markup)
  if markup == expected { return }
  new_tags = markup.split('<').list().filter(tag => not expected.contains("<{tag}"))
  fail_script("window {number + 1}'s markup differs from the first's: {new_tags.join(" ")}")
}

pub fn check_tile(edit browser: Browser, storm: Int, hue: Hue?, turn: Int, answer: Answer) {
  number = turns.number_of(hue, turn)
  window = Porthole(storm, number)
  expected = Evidence.of(window, answer, hue: hue)
  name = "window {number + 1}"
  tile = ".gallery:nth-of-type({(hue?.channel else 0) + 1}) li:nth-child({turn + 1})"

  // A tile is scaled down, so this just asks whether its color is much higher where a bow would
  // cross.
  browser.wait_for_paint("{tile} .boosted")
  small = browser.screenshot("{tile} .layers")
  (x, y) = (window.crossing.x, window.crossing.y)
  channel = (hue else :green).channel
  level = small.bytes[3 * (y * small.width / side * small.width + x * small.width / side) + channel]
  lift = Int(level) - window.plain.bytes[3 * (y * side + x) + channel]
  is_right = if answer.outcome.has_bow { lift > 40 } else { lift.abs() <= 3 }
  if not is_right {
    fail_script("{name} was {answer.outcome.name}, and its tile is {lift} higher")
  }

  // A few are opened for a closer look, which isn't scaled.
  if turn % 8 != 0 { return }
  label = browser.run("label", ["{tile} button"])
  browser.click(label)
  check_window(edit browser, "{name}'s plain sky", "[aria-label='The plain sky']", expected.plain)
  check_window(
    edit browser,
    "{name} as shown",
    "[aria-label='What you were shown']",
    expected.shown,
  )
  check_window(edit browser, "{name} boosted", "[aria-label='Boosted']", expected.boosted)
  browser.click("Close")
}

// A window's rim is blended with what's behind it, so the outermost pixels are left out.
pub fn check_window(edit browser: Browser, what: Str, selector: Str, pixels: [u8]) {
  check_screen(edit browser, what, selector, Picture { width: side, bytes: pixels }, (x, y) => {
    F64(x - side / 2).hypot(F64(y - side / 2)) < F64(side / 2 - 3)
  })
}

// The screen has to show `computed`, at its own size, wherever `counts` says so. Each level has to
// be between the least and the most of those that it may be blended from.
fn check_screen(
  edit browser: Browser,
  what: Str,
  selector: Str,
  computed: Picture,
  counts: fn(Int, Int) -> Bool,
) {
  screen = browser.screenshot(selector)
  density = browser.density
  if F64(screen.bytes.size) != F64(computed.bytes.size) * density * density {
    fail_script("{what} is the wrong size, at {screen.width} across")
  }

  sources = List.filled_by(screen.width, at => source_of(at, density))
  for i, level in screen.bytes {
    (x, y) = (sources[i / 3 % screen.width], sources[i / 3 / screen.width])
    if not counts(x.nearest, y.nearest) { continue }
    var least = u8(255), most = u8(0)
    for row in y.first..=y.last {
      for column in x.first..=min(x.last, computed.width - 1) {
        source = computed.bytes[3 * (row * computed.width + column) + i % 3]
        least = min(least, source)
        most = max(most, source)
      }
    }

    if not least <= level <= most {
      place = "({x.nearest}, {y.nearest}) on a screen of density {density}"
      fail_script("{what} has {level} at {place}, where {least} to {most} was computed")
    }
  }
}

// The computed rows or columns that one of the screen's may be blended from.
data Source { first: Int, nearest: Int, last: Int }

// A plain screen blends nothing, and a dense one blends the two either side. If its density isn't
// whole, the picture may also have been moved by part of a pixel.
fn source_of(at: Int, density: F64) -> Source {
  reach = if density == 1.0 { 0.0 } else if density == density.round() { 0.5 } else { 1.0 }
  middle = (F64(at) + 0.5) / density
  Source {
    first: max(middle - reach, 0.0).to_int_clamped(),
    nearest: middle.to_int_clamped(),
    last: (middle + reach).to_int_clamped(),
  }
}
