// Steps that the scripts share. Each check ends the script if the screen isn't as it should be.
import /site/src/porthole { side }
import ./chromium { Browser, give_up }

pub fn storm_of(edit browser: Browser) -> Int {
  browser.text(".storm-number").strip_prefix("Storm ")?.to_int() else panic("no storm is named")
}

pub fn mark_bows(edit browser: Browser, inner: Int, outer: Int) {
  browser.slide("Place on the inner bow", inner)
  browser.click("It ends here")
  browser.slide("Place on the outer bow", outer)
  browser.click("It ends here")
}

// A window's rim is blended with what's behind it, so the outermost pixels are left out.
pub fn check_window(edit browser: Browser, what: Str, selector: Str, pixels: [u8]) {
  check_screen(edit browser, what, selector, pixels, (x, y) => {
    F64(x - side / 2).hypot(F64(y - side / 2)) < F64(side / 2 - 3)
  })
}

// The screen has to show exactly `pixels`, at their own size, wherever `counts` says so.
fn check_screen(
  edit browser: Browser,
  what: Str,
  selector: Str,
  pixels: [u8],
  counts: fn(Int, Int) -> Bool,
) {
  screen = browser.screenshot(selector)
  if screen.bytes.size != pixels.size {
    give_up("{what} is the wrong size, at {screen.width} across")
  }

  for i, level in screen.bytes {
    (x, y) = (i / 3 % screen.width, i / 3 / screen.width)
    if level != pixels[i] and counts(x, y) {
      give_up("{what} has {level} on the screen at ({x}, {y}), where {pixels[i]} was computed")
    }
  }
}
