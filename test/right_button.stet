// Drags on the sky with the mouse's right button, which a page test can't hold down.
import ./chromium { fail_script }
import ./watcher

fn main() {
  var browser = chromium.open_site()
  browser.click("Follow the bows")
  watcher.mark_bows(edit browser)
  browser.click("Back")
  before = browser.text("output")

  browser.drag(".markers", "right", 200.0)
  if browser.text("output") != before { fail_script("a drag with the right button moved the mark") }

  // The middle of the sky is at 74°, so a mark past that has followed the drag.
  browser.drag(".markers", "left", 200.0)
  place = browser.text("output").strip_suffix("°")?.to_int() else panic("no place is shown")
  if place <= 74 {
    fail_script("the same drag with the left button left the mark at {place}°")
  }

  browser.close()
}
