// A tab can have the page in its history twice. Back then wakes the earlier one just as it was
// left, though the watch has gone on since.
import /site/src/porthole { Porthole }
import /site/src/round { Round }
import ./chromium { Browser, fail_script }
import ./watcher

fn main() {
  var browser = chromium.open_site()
  open_first_window(edit browser)

  // Another storm's first window takes the place of this one's.
  browser.visit(query: "?again")
  browser.click("Give up this watch")
  browser.click("Give up")
  open_first_window(edit browser)
  storm = watcher.storm_of(edit browser)
  check_back_shows(edit browser, storm, [])

  browser.visit(query: "?again")
  browser.wait_for(".eyepiece:not(.shut)")
  browser.click("A bow")
  check_back_shows(edit browser, storm, [true])

  // This page is left during its last answer's pause, and wakes after another has ended the watch.
  _ = browser.run("hurryTimers")
  for _ in 1..39 { answer(edit browser) }
  browser.wait_for(".eyepiece:not(.shut)")
  _ = browser.run("holdTimers")
  answer(edit browser)
  browser.visit(query: "?again")
  browser.wait_for(".report")
  browser.back()
  if browser.run("wasCached") != "true" { panic("the browser loaded the page afresh") }
  _ = browser.run("releaseTimers")
  browser.wait_for(".toolbar button:enabled")
  if browser.run("logbookLines") != "1" { fail_script("the watch isn't in the logbook just once") }

  // This page is left while it asks about its report, and wakes in another watch.
  browser.click("Another storm")
  browser.visit(query: "?again")
  browser.click("Another storm")
  browser.click("Start another storm")
  open_first_window(edit browser)
  check_back_shows(edit browser, watcher.storm_of(edit browser), [])
  if browser.count("dialog") > 0 { fail_script("Back asks about a report that has gone") }
  browser.close()
}

fn answer(edit browser: Browser) {
  browser.wait_for(".eyepiece:not(.shut)")
  browser.click("A bow")
}

fn open_first_window(edit browser: Browser) {
  browser.click("Follow the bows")
  watcher.mark_bows(edit browser)
  browser.click("Open the first window")
  browser.wait_for(".eyepiece:not(.shut)")
}

fn check_back_shows(edit browser: Browser, storm: Int, said_yes: [Bool]) {
  browser.back()
  browser.wait_for(".eyepiece:not(.shut)")
  if browser.run("wasCached") != "true" { panic("the browser loaded the page afresh") }
  if watcher.storm_of(edit browser) != storm {
    fail_script("Back brought a watch that was given up")
  }

  if browser.count(".take-back:enabled") > 0 { fail_script("Back offers to take an answer back") }
  if browser.count(".answered") != said_yes.size {
    fail_script("Back asks an answered window again")
  }

  pixels = Porthole(storm, said_yes.size).pixels(Round.after(storm, said_yes).bow())
  watcher.check_window(edit browser, "the window after Back", ".eyepiece .pane", pixels)
}
