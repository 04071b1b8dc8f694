// When no worker can be loaded, the page has to paint the same skies by itself.
import ./chromium { fail_script }
import ./watcher

fn main() {
  var browser = chromium.open_site(has_workers: false)
  storm = watcher.storm_of(edit browser)

  // The storm clears only once there's a sky behind it.
  browser.wait_for(".stage:has(.sky):not(:has(.rain))")
  watcher.check_sky(edit browser, storm)
  if browser.worker_requests == 0 { fail_script("the page never tried to load a worker") }

  browser.click("Follow the bows")
  watcher.mark_bows(edit browser)
  round = watcher.say_yes_to_all(edit browser, storm)
  watcher.check_report(edit browser, storm, round.answers)
  browser.close()
}
