import test_tabs { BrowserTab, css, open_tab }
import ./helpers { is_in_sight, mark_bows, open_first_window, place_shown, play_well }

with test_tabs

const sky = css(".markers")

fn start_following() -> BrowserTab {
  tab = open_tab("/")
  tab.click("Follow the bows")
  tab
}

test "a drag moves the marker along the bow, and a pointer that's only passing doesn't" {
  tab = start_following()
  tab.point_at(sky, 300.0, 330.0)
  expect place_shown(tab) == "0°"
  tab.pointer_down()
  expect place_shown(tab) == "29°"
  tab.point_at(sky, 600.0, 40.0)
  tab.pointer_up()
  tab.point_at(sky, 900.0, 330.0)
  expect place_shown(tab) == "74°"
  expect tab.attribute(css(".held"), "transform") == "translate(600 170) rotate(0)"
}

test "a touch that's interrupted leaves the marker where it was, on a small screen too" {
  tab = start_following()
  tab.resize(390, 800)
  tab.finger_down(sky, 900.0, 330.0)
  tab.cancel_touch()
  tab.point_at(sky, 300.0, 330.0)
  expect place_shown(tab) == "119°"
}

test "each bow has to be marked, so a double click can't skip the second" {
  tab = start_following()
  expect tab.is_disabled("It ends here")
  tab.type("Place on the inner bow", "90")
  tab.double_click("It ends here")
  expect tab.is_visible("Follow the outer bow") and tab.is_disabled("It ends here")
  expect place_shown(tab) == "0°"
}

test "a bow that can't be seen is marked at 0°, whatever its mark was" {
  set_time_limit(120s)
  tab = start_following()
  tab.click("I can't see it")
  expect tab.is_visible("Follow the outer bow") and tab.is_disabled("It ends here")
  tab.type("Place on the outer bow", "74")
  tab.click("I can't see it")
  expect tab.is_visible("Now for the windows")

  open_first_window(tab)
  _ = play_well(tab)
  expect tab.texts(css(".figures dd"))[0] == "4.0 parts in 255"
  findings = tab.texts(css(".findings p"))
  expect findings.size == 2
  for finding in findings {
    expect finding.starts_with("You followed it to 0°, ")
    expect finding.ends_with("you may have stopped early, or the sky was small on your screen.")
  }
}

test "a double click or a held Enter on \"I can't see it\" marks only one bow" {
  tab = start_following()
  if each(true, false) {
    tab.double_click("I can't see it")
  } else {
    tab.focus("I can't see it")
    tab.key_down("enter")
    tab.key_repeat("enter")
    tab.key_up("enter")
  }

  expect tab.is_visible("Follow the outer bow") and tab.is_disabled("It ends here")
}

test "going back keeps both marks" {
  tab = start_following()
  tab.type("Place on the inner bow", "90")
  tab.click("It ends here")
  tab.type("Place on the outer bow", "74")
  tab.click("Back")
  expect place_shown(tab) == "90°"
  expect tab.attribute(css(".placed"), "transform") == "translate(600 72) rotate(0)"
}

test "the keyboard alone can mark both bows" {
  tab = start_following()
  for _ in 0..2 {
    tab.press("right")
    expect place_shown(tab) == "1°"
    tab.press("enter")
  }

  expect tab.is_visible("Now for the windows")
}

test "the briefing leads back to the outer bow's mark, and the header follows along" {
  tab = open_tab("/")
  mark_bows(tab, 80, 60)
  expect tab.texts(css(".parts [aria-current=step]")) == ["Look"]
  tab.click("Back")
  expect tab.is_visible("Follow the outer bow") and place_shown(tab) == "60°"
  expect tab.texts(css(".parts [aria-current=step]")) == ["Follow"]
}

// Expects the whole sky, the slider and the buttons to be inside a view of this size, and apart.
fn expect_sky_in_sight(tab: BrowserTab, wide: Int, high: Int) {
  boxes = tab.bounding_boxes(css(".stage, .dial input, .panel button"))
  expect boxes.size >= 4 and boxes[0].width >= 440.0
  expect (boxes[0].width / boxes[0].height).is_near(1200.0 / 580.0, 0.01)
  for i, box in boxes {
    is_covered = boxes[..i].any(other => other.overlaps(box))
    expect (wide, high, i, is_in_sight(box, wide, high), is_covered) == (wide, high, i, true, false)
  }
}

test "a phone held sideways shows the whole sky, the slider and the buttons, for both bows" {
  set_time_limit(120s)
  (wide, high) = each((844, 340), (667, 320))
  tab = open_tab("/")
  tab.resize(wide, high)
  tab.click("Follow the bows")
  for bow in Bow.all {
    expect_sky_in_sight(tab, wide, high)
    tab.type("Place on the {bow.label}", "74")
    expect_sky_in_sight(tab, wide, high)
    tab.click("I can't see it")
  }

  expect tab.is_visible("Now for the windows")
}

// The widths are the least, those either side of where the styles change, and a wide one. The outer
// bow has more words and buttons than the inner one.
test "every view from 667 by 320 up shows the sky and its controls, however it's scrolled" {
  set_time_limit(300s)
  wide = each(667, 832, 833, 1920)
  tab = start_following()
  tab.click("I can't see it")
  for high in 320..=860 by 20 {
    for tried in [high, high + 19] {
      tab.resize(wide, tried)
      for distance in [1000.0, -1000.0] {
        tab.scroll_by(css(".stage"), 0.0, distance)
        expect_sky_in_sight(tab, wide, tried)
      }
    }
  }
}
