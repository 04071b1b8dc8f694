// Plays a watch on the built site, and compares screenshots with the computed pixels, every one of
// them. A page test can read a canvas, but can't tell what the styles have done to it.
import /site/src/porthole { Porthole, side }
import /site/src/round { Round }
import ./chromium { Browser, fail_script }
import ./watcher { check_no_hint, check_window }

const pane = ".eyepiece .pane"

// From here on, each window is looked at just after a reload.
const first_reloaded = 32

// This is #747c8a all over.
const shut_window: List<u8> = List.filled_by(3 * side * side, i => [u8(0x74), 0x7c, 0x8a][i % 3])

fn main() {
  var browser = chromium.open_site()
  storm = watcher.storm_of(edit browser)
  browser.wait_for(".sky")
  check_repainted(edit browser)
  browser.click("Follow the bows")
  watcher.check_sky(edit browser, storm)
  check_all_visible(edit browser)
  check_repainted(edit browser)
  watcher.mark_bows(edit browser)

  watcher.check_examples(edit browser, storm)
  check_all_visible(edit browser)
  check_repainted(edit browser)

  _ = browser.run("hurryTimers")
  round = look_through_windows(edit browser, storm)
  check_all_visible(edit browser)
  watcher.check_report(edit browser, storm, round.answers)
  browser.click(browser.run("label", [".tile"]))
  check_repainted(edit browser)
  browser.close()
}

// This watcher is right until the bow is at its faintest, and then errs at every third window.
fn look_through_windows(edit browser: Browser, storm: Int) -> Round {
  var round = Round(storm), button = "Open the first window"

  // Shut windows are compared with each other, and so are open ones.
  var first_markup = Map<Bool, Text>()
  while not round.is_over() {
    number = round.answers.size
    if number == 6 { browser.resize(360, 640) }
    if number == 18 { browser.resize(667, 320) }
    if number == 21 { browser.resize(844, 340) }
    if number == 24 { browser.resize(1280, 800) }

    _ = browser.run("holdTimers")
    browser.click(button)
    if number >= first_reloaded {
      // A reload moves the focus, so these windows are compared with the first of them.
      if number == first_reloaded { first_markup.clear() }
      browser.reload()
      if browser.run("hasOpened") == "true" { fail_script("window {number + 1} came back open") }
    }

    check_window(edit browser, "shut window {number + 1}", pane, shut_window)

    // The ladder stays where it was until the last answer stands, as it does after a reload.
    pending = if number < first_reloaded { round.answers.last() } else { none }
    check_no_hint(
      edit browser,
      edit first_markup,
      false,
      number,
      pending?.strength else round.strength(),
      pending is not none,
    )

    _ = browser.run("releaseTimers")
    browser.wait_for(".eyepiece:not(.shut)")
    pixels = Porthole(storm, number).pixels(round.bow())
    check_window(edit browser, "window {number + 1}", pane, pixels)
    if number == 0 {
      _ = browser.run("wipe", [pane])
      check_window(edit browser, "the wiped window", pane, pixels)
    }

    check_no_hint(edit browser, edit first_markup, true, number, round.strength(), false)
    check_all_visible(edit browser)

    is_wrong = number >= 30 and number % 3 == 0
    says_yes = (round.bow() is not none) != is_wrong
    button = if says_yes { "A bow" } else { "Only cloud" }
    round.answer(says_yes)
  }

  if not round.answers.any(answer => answer.bow() == 1) { panic("the faintest bow wasn't tried") }
  if Set.of(round.answers[first_reloaded..].map(answer => answer.outcome.has_bow)).size < 2 {
    panic("only one kind of window was reloaded")
  }

  browser.click(button)
  browser.wait_for(".report")
  round
}

fn check_all_visible(edit browser: Browser) {
  element = browser.run("firstInvisible")
  if not element.is_empty() { fail_script("{element} can't be seen") }
}

fn check_repainted(edit browser: Browser) {
  lost = browser.run("lostToWipe")
  if not lost.is_empty() {
    fail_script("these canvases don't come back after a wipe: {lost}")
  }
}
