// Compares the wide sky, the examples and the report with their pixels on a high-density screen.
import ./chromium
import ./watcher

fn main() {
  var browser = chromium.open_site()
  browser.resize(1280, 800, density: 2.0)
  storm = watcher.storm_of(edit browser)
  browser.click("Follow the bows")
  watcher.check_sky(edit browser, storm)
  watcher.mark_bows(edit browser)
  watcher.check_examples(edit browser, storm)
  round = watcher.say_yes_to_all(edit browser, storm)
  watcher.check_report(edit browser, storm, round.answers)
  browser.close()
}
