// Looks at windows on high-density screens, which styles can treat differently, and compares
// screenshots with the computed pixels.
import /site/src/porthole { Porthole }
import /site/src/round { Round }
import ./chromium { Browser }
import ./watcher

table Device     | width: Int | height: Int | density: F64 | has_touch: Bool {
  phone          | 390        | 800         | 2.0          | true
  denser_phone   | 390        | 800         | 3.0          | true
  uneven_phone   | 412        | 800         | 2.625        | true
  sideways_phone | 844        | 340         | 3.0          | true
  tablet         | 820        | 1100        | 2.0          | true
  monitor        | 1536       | 730         | 1.25         | false
  laptop         | 1280       | 800         | 1.5          | false
  denser_laptop  | 1280       | 800         | 2.0          | false
}

fn main() {
  var browser = chromium.open_site()
  storm = watcher.storm_of(edit browser)
  browser.click("Follow the bows")
  watcher.mark_bows(edit browser)
  browser.click("Open the first window")

  // Each device is shown both a bow and an empty window. The first one's bow has a strength of 24.
  var round = Round(storm)
  for device in Device.all {
    browser.resize(device.width, device.height, density: device.density)
    browser.set_touch_screen(device.has_touch)
    var shown = Set<Bool>()
    while shown.size < 2 {
      if round.is_over() { panic("the windows ran out before the devices did") }
      shown.add(round.bow() is none)
      check_and_answer(edit browser, storm, edit round)
    }
  }

  browser.close()
}

fn check_and_answer(edit browser: Browser, storm: Int, edit round: Round) {
  number = round.answers.size
  browser.wait_for(".eyepiece:not(.shut)")
  pixels = Porthole(storm, number).pixels(round.bow())
  watcher.check_window(edit browser, "window {number + 1}", ".eyepiece .pane", pixels)

  has_bow = round.bow() is not none
  browser.click(if has_bow { "A bow" } else { "Only cloud" })
  round.answer(has_bow)
}
