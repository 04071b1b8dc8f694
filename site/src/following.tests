import test_tabs { BoundingBox, BrowserTab, css, open_tab, wait }
import ./helpers {
  Spot, is_in_sight, kept_usual, mark_bows, open_first_window, open_kept, opening, play_well,
  press_at, spot_in, views,
}
import ./progress { Progress }

with test_tabs

const sky = css(".markers")

fn start_following() -> BrowserTab {
  tab = open_tab("/")
  tab.click("Follow the bows")
  tab
}

fn place(tab: BrowserTab) -> Text { tab.texts(css("output")).join("") }

test "a drag moves the marker along the bow, and a pointer that's only passing doesn't" {
  tab = start_following()
  tab.point_at(sky, 300.0, 330.0)
  expect place(tab) == "0°"
  tab.pointer_down()
  expect place(tab) == "29°"
  tab.point_at(sky, 600.0, 40.0)
  tab.pointer_up()
  tab.point_at(sky, 900.0, 330.0)
  expect place(tab) == "74°"
  expect tab.attribute(css(".held"), "transform") == "translate(600 170) rotate(0)"
}

test "a touch that's interrupted leaves the marker where it was, on a small screen too" {
  tab = start_following()
  tab.resize(390, 800)
  tab.finger_down(sky, 900.0, 330.0)
  tab.cancel_touch()
  tab.point_at(sky, 300.0, 330.0)
  expect place(tab) == "119°"
}

test "each bow has to be marked, so a double click can't skip the second" {
  tab = start_following()
  expect tab.is_disabled("It ends here")
  tab.type("Place on the inner bow", "90")
  tab.double_click("It ends here")
  expect tab.is_visible("Follow the outer bow") and tab.is_disabled("It ends here")
  expect place(tab) == "0°"
}

test "a bow that can't be seen is marked at 0°, whatever its mark was" {
  set_time_limit(120s)
  tab = start_following()
  tab.click("I can't see it")
  expect tab.is_visible("Follow the outer bow") and tab.is_disabled("It ends here")
  tab.type("Place on the outer bow", "74")
  tab.click("I can't see it")
  expect tab.is_visible("Now for the windows")

  open_first_window(tab)
  _ = play_well(tab)
  expect tab.texts(css(".figures dd"))[0] == "4.0 parts in 255"
  findings = tab.texts(css(".findings p"))
  expect findings.size == 2
  for finding in findings {
    expect finding.starts_with("You followed it to 0°, ")
    expect finding.ends_with("you may have stopped early, or the sky was small on your screen.")
  }
}

test "a double click or a held Enter on \"I can't see it\" marks only one bow" {
  tab = start_following()
  if each(true, false) {
    tab.double_click("I can't see it")
  } else {
    tab.focus("I can't see it")
    tab.key_down("enter")
    tab.key_repeat("enter")
    tab.key_up("enter")
  }

  expect tab.is_visible("Follow the outer bow") and tab.is_disabled("It ends here")
}

test "going back keeps both marks" {
  tab = start_following()
  tab.type("Place on the inner bow", "90")
  tab.click("It ends here")
  tab.type("Place on the outer bow", "74")
  tab.click("Back")
  expect place(tab) == "90°"
  expect tab.attribute(css(".placed"), "transform") == "translate(600 72) rotate(0)"
}

test "the keyboard alone can mark both bows" {
  tab = start_following()
  for _ in 0..2 {
    tab.press("right")
    expect place(tab) == "1°"
    tab.press("enter")
  }

  expect tab.is_visible("Now for the windows")
}

test "the briefing leads back to the outer bow's mark, and the header follows along" {
  tab = open_tab("/")
  mark_bows(tab, 80, 60)
  expect tab.texts(css(".parts [aria-current=step]")) == ["Look"]
  tab.click("Back")
  expect tab.is_visible("Follow the outer bow") and place(tab) == "60°"
  expect tab.texts(css(".parts [aria-current=step]")) == ["Follow"]
}

// Expects the whole sky, the slider and the buttons to be inside a view of this size, and apart.
fn expect_sky_in_sight(tab: BrowserTab, wide: Int, high: Int) {
  boxes = tab.bounding_boxes(css(".stage, .dial input, .panel button"))
  expect boxes.size >= 4 and boxes[0].width >= 440.0
  expect (boxes[0].width / boxes[0].height).is_near(1200.0 / 580.0, 0.01)
  for i, box in boxes {
    is_covered = boxes[..i].any(other => other.overlaps(box))
    expect (wide, high, i, is_in_sight(box, wide, high), is_covered) == (wide, high, i, true, false)
  }
}

test "a phone held sideways shows the whole sky, the slider and the buttons, for both bows" {
  set_time_limit(120s)
  (wide, high) = each((844, 340), (667, 320))
  tab = open_tab("/")
  tab.resize(wide, high)
  tab.click("Follow the bows")
  for bow in Bow.all {
    expect_sky_in_sight(tab, wide, high)
    tab.type("Place on the {bow.label}", "74")
    expect_sky_in_sight(tab, wide, high)
    tab.click("I can't see it")
  }

  expect tab.is_visible("Now for the windows")
}

// The widths are the least, those either side of where the styles change, and a wide one. The outer
// bow has more words and buttons than the inner one.
test "every view from 667 by 320 up shows the sky and its controls, however it's scrolled" {
  set_time_limit(300s)
  wide = each(667, 832, 833, 1920)
  tab = start_following()
  tab.click("I can't see it")
  for high in 320..=860 by 20 {
    for tried in [high, high + 19] {
      tab.resize(wide, tried)
      for distance in [1000.0, -1000.0] {
        tab.scroll_by(css(".stage"), 0.0, distance)
        expect_sky_in_sight(tab, wide, tried)
      }
    }
  }
}

// The marks that a reload would bring back.
fn kept_marks(tab: BrowserTab) -> List<Degrees> {
  Progress.from_kept(tab.stored(:tab, "watch"))?.marks().values() else []
}

test "a double press on the briefing's \"Back\" or on \"Keep watching\" leaves both marks" {
  set_time_limit(200s)
  (wide, high, is_touch) = each((1280, 800, false), (844, 390, true), (412, 780, true))
  tab = open_kept(kept_usual("briefing", []), size: (wide, high), has_touch: is_touch)
  for button in ["Back", "Keep watching"] {
    if button == "Keep watching" { tab.click("Give up this watch") }
    wait(1s)
    tab.hover(button)
    spot = spot_in(tab, button)
    for _ in 0..2 {
      press_at(tab, spot, is_touch: is_touch)
      wait(150ms)
    }

    expect tab.is_visible("Follow the outer bow") and kept_marks(tab) == [80, 60]
    expect tab.value("Place on the outer bow") == "60"
  }

  tab.reload()
  expect place(tab) == "60°" and kept_marks(tab) == [80, 60]
}

test "a second after a button, a press on the sky in its place moves the mark" {
  tab = open_kept(kept_usual("briefing", []), has_touch: true)
  (spot, is_touch) = (spot_in(tab, "Back", down: 0.1), each(false, true))
  for _ in 0..2 {
    press_at(tab, spot, is_touch: is_touch)
    wait(1s)
  }

  expect tab.is_visible("Follow the outer bow") and place(tab) != "60°"
}

test "just after a button, a click elsewhere on the sky or an arrow key still moves the mark" {
  (is_click, moved_to) = each((true, 74), (false, 61))
  tab = open_kept(kept_usual("briefing", []))
  tab.click("Back")
  wait(200ms)
  if is_click {
    press_at(tab, spot_in(tab, sky, down: 0.05), is_touch: false)
  } else {
    tab.press("right")
  }

  expect place(tab) == "{moved_to}°" and kept_marks(tab) == [80, moved_to]
}

type Screen = opening | inner_bow | outer_bow | giving_up | briefing

// Shows a screen afresh, with both bows marked unless it's the opening one.
fn show(tab: BrowserTab, screen: Screen) {
  marked = kept_usual("briefing", [])
  tab.store(:tab, "watch", match screen {
    :opening => ""
    :inner_bow => marked.replace(`"briefing"`, `{"following":"inner"}`)
    :outer_bow | :giving_up => marked.replace(`"briefing"`, `{"following":"outer"}`)
    :briefing => marked
  })

  tab.reload()
  if screen == :giving_up { tab.click("Give up this watch") }
  wait(1s)
  expect screen == :opening or kept_marks(tab) == [80, 60]
}

// Presses a button, and gives a spot on each control that has come up where that was.
fn press_and_uncover(tab: BrowserTab, button: Str, is_touch: Bool) -> List<Spot> {
  tab.hover(button)
  was = tab.bounding_box(button)
  press_at(tab, spot_in(tab, button), is_touch: is_touch)
  controls = if tab.count(css("dialog")) > 0 { "dialog button" } else { "button, input, .markers" }
  tab.bounding_boxes(css(controls))
    .filter(box => box.overlaps(was))
    .map(box => middle_of_both(box, was))
}

fn middle_of_both(a: BoundingBox, b: BoundingBox) -> Spot {
  Spot {
    x: (max(a.x, b.x) + min(a.x + a.width, b.x + b.width)) / 2.0,
    y: (max(a.y, b.y) + min(a.y + a.height, b.y + b.height)) / 2.0,
  }
}

test "a second press anywhere on any button leaves the marks as the first did, in every view" {
  set_time_limit(600s)
  (wide, high) = each(views)
  is_touch = wide < 900
  tab = open_kept(none, size: (wide, high), has_touch: is_touch)
  tab.set_frame_rate(4)
  var harmful = List<Text>(), tried = 0
  for screen in Screen.all {
    show(tab, screen)
    for button in tab.texts(css(if screen == :giving_up { "dialog button" } else { "button" })) {
      // Each turn tries the next of the controls that this button uncovers.
      var turn = 0
      loop {
        show(tab, screen)
        spots = press_and_uncover(tab, button, is_touch)
        spot = spots.get(turn) else break
        marks = kept_marks(tab)
        wait(300ms)
        press_at(tab, spot, is_touch: is_touch, held: 300ms)
        if kept_marks(tab) != marks { harmful.push("{screen.name}: {button}") }
        tried += 1
        turn += 1
        if turn == spots.size { break }
      }
    }
  }

  expect harmful == [] and tried > 0
}
