// Presses the keys of other keyboard layouts. A page test can't say which place a key is in.
import ./chromium { Browser, fail_script }
import ./watcher

fn main() {
  var browser = chromium.open_site()
  browser.click("Follow the bows")
  watcher.mark_bows(edit browser)
  browser.click("Open the first window")
  check_answers(edit browser, "no key", yes: 0, no: 0)

  browser.key_down("н", "KeyY")
  check_answers(edit browser, "a Russian н", yes: 1, no: 0)
  browser.key_down("н", "KeyY", is_repeat: true)
  check_answers(edit browser, "a Russian н that's held down", yes: 1, no: 0)
  browser.key_down("т", "KeyN")
  check_answers(edit browser, "a Russian т", yes: 1, no: 1)

  browser.key_down("y", "KeyZ")
  check_answers(edit browser, "a German y", yes: 2, no: 1)
  browser.key_down("z", "KeyY")
  check_answers(edit browser, "a German z", yes: 2, no: 1)
  browser.close()
}

fn check_answers(edit browser: Browser, pressed: Str, yes: Int, no: Int) {
  browser.wait_for(".eyepiece:not(.shut)")
  given = (browser.count(".answered.yes"), browser.count(".answered:not(.yes)"))
  if given != (yes, no) {
    fail_script("after {pressed}, there are {given.0} yeses and {given.1} noes, not {yes} and {no}")
  }
}
