// Plays a color watch on the built site. It checks that no window's markup gives it away, and
// compares screenshots with the computed pixels.
import /site/src/porthole { Porthole }
import /site/src/spectrum { Hue }
import /site/src/turns
import ./chromium { Browser }
import ./watcher { check_no_hint, check_window }

fn main() {
  var browser = chromium.open_site()
  storm = watcher.storm_of(edit browser)
  browser.click("Start a color watch")
  example = Porthole(storm, 120)
  for i, hue in Hue.all {
    check_window(
      edit browser,
      "the {hue.name} example",
      "figure:nth-child({i + 1}) .pane",
      example.pixels(24, hue: hue),
    )
  }

  check_window(edit browser, "the example cloud", "figure:last-child .pane", example.plain.bytes)

  _ = browser.run("hurryTimers")
  said_yes = look_through_windows(edit browser, storm)
  for hue in Hue.all {
    answers = turns.round_of(storm, hue, said_yes).answers
    if not answers.any(answer => answer.bow() == 1) { panic("the faintest bow wasn't tried") }
    for turn in [0, 13, 26, 39] {
      watcher.check_tile(edit browser, storm, hue, turn, answers[turn])
    }
  }

  browser.close()
}

// This watcher is always right.
fn look_through_windows(edit browser: Browser, storm: Int) -> List<Bool> {
  var said_yes = List<Bool>(), button = "Open the first window"

  // A window is compared with the first of its color, shut and open.
  var first_markup = Map<(Hue, Bool), Text>()

  // Each color is pictured when it's empty, and once at each strength.
  var pictured = Set<(Hue, Int)>()
  for number in 0..120 {
    if number == 30 { browser.resize(667, 320) }
    if number == 60 { browser.resize(360, 640) }
    if number == 90 { browser.resize(1280, 800) }
    hue = Hue.all[number % 3]
    round = turns.round_of(storm, hue, said_yes)

    _ = browser.run("holdTimers")
    browser.click(button)
    check_no_hint(
      edit browser,
      edit first_markup,
      (hue, false),
      number,
      round.strength(),
      number > 0,
    )
    _ = browser.run("releaseTimers")
    browser.wait_for(".eyepiece:not(.shut)")
    check_no_hint(
      edit browser,
      edit first_markup,
      (hue, true),
      number,
      round.strength(),
      number > 0,
    )
    if not pictured.has((hue, round.bow() else 0)) {
      pictured.add((hue, round.bow() else 0))
      pixels = Porthole(storm, number).pixels(round.bow(), hue: hue)
      check_window(edit browser, "window {number + 1}", ".eyepiece .pane", pixels)
    }

    said_yes.push(round.bow() is not none)
    button = if round.bow() is none { "Only cloud" } else { "A bow" }
  }

  browser.click(button)
  said_yes
}
