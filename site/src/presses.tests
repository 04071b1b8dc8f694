// Second presses and late ones, which land on whatever has taken a button's place.
import test_tabs { BoundingBox, BrowserTab, css, wait }
import ./arcs { Degrees }
import ./helpers {
  Spot, expect_report_kept, kept_usual, open_kept, opening, place_shown, press_at, spot_in,
  storm_of, views, wait_out,
}
import ./progress { Progress }

with test_tabs

// The marks that a reload would bring back.
fn kept_marks(tab: BrowserTab) -> List<Degrees> {
  Progress.from_kept(tab.stored(:tab, "watch"))?.marks().values() else []
}

type Screen = opening | inner_bow | outer_bow | giving_up | briefing

// Shows a screen afresh, with both bows marked unless it's the opening one.
fn show(tab: BrowserTab, screen: Screen) {
  marked = kept_usual("briefing", [])
  tab.store(:tab, "watch", match screen {
    :opening => ""
    :inner_bow => marked.replace(`"briefing"`, `{"following":"inner"}`)
    :outer_bow | :giving_up => marked.replace(`"briefing"`, `{"following":"outer"}`)
    :briefing => marked
  })

  tab.reload()
  if screen == :giving_up { tab.click("Give up this watch") }
  wait(1s)
  expect screen == :opening or kept_marks(tab) == [80, 60]
}

// Presses a button, and gives a spot on each control that has come up where that was.
fn press_and_uncover(tab: BrowserTab, button: Str, is_touch: Bool) -> List<Spot> {
  tab.hover(button)
  was = tab.bounding_box(button)
  press_at(tab, spot_in(tab, button), is_touch: is_touch)
  controls = if tab.count(css("dialog")) > 0 { "dialog button" } else { "button, input, .markers" }
  tab.bounding_boxes(css(controls))
    .filter(box => box.overlaps(was))
    .map(box => middle_of_both(box, was))
}

fn middle_of_both(a: BoundingBox, b: BoundingBox) -> Spot {
  Spot {
    x: (max(a.x, b.x) + min(a.x + a.width, b.x + b.width)) / 2.0,
    y: (max(a.y, b.y) + min(a.y + a.height, b.y + b.height)) / 2.0,
  }
}

test "a double press on the briefing's \"Back\" or on \"Keep watching\" leaves both marks" {
  set_time_limit(200s)
  (wide, high, is_touch) = each((1280, 800, false), (844, 390, true), (412, 780, true))
  tab = open_kept(kept_usual("briefing", []), size: (wide, high), has_touch: is_touch)
  for button in ["Back", "Keep watching"] {
    if button == "Keep watching" { tab.click("Give up this watch") }
    wait(1s)
    tab.hover(button)
    spot = spot_in(tab, button)
    for _ in 0..2 {
      press_at(tab, spot, is_touch: is_touch)
      wait(150ms)
    }

    expect tab.is_visible("Follow the outer bow") and kept_marks(tab) == [80, 60]
    expect tab.value("Place on the outer bow") == "60"
  }

  tab.reload()
  expect place_shown(tab) == "60°" and kept_marks(tab) == [80, 60]
}

test "a second after a button, a press on the sky in its place moves the mark" {
  tab = open_kept(kept_usual("briefing", []), has_touch: true)
  (spot, is_touch) = (spot_in(tab, "Back", down: 0.1), each(false, true))
  for _ in 0..2 {
    press_at(tab, spot, is_touch: is_touch)
    wait(1s)
  }

  expect tab.is_visible("Follow the outer bow") and place_shown(tab) != "60°"
}

test "just after a button, a click elsewhere on the sky or an arrow key still moves the mark" {
  (is_click, moved_to) = each((true, 74), (false, 61))
  tab = open_kept(kept_usual("briefing", []))
  tab.click("Back")
  wait(200ms)
  if is_click {
    press_at(tab, spot_in(tab, css(".markers"), down: 0.05), is_touch: false)
  } else {
    tab.press("right")
  }

  expect place_shown(tab) == "{moved_to}°" and kept_marks(tab) == [80, moved_to]
}

test "a second press anywhere on any button leaves the marks as the first did, in every view" {
  set_time_limit(600s)
  (wide, high) = each(views)
  is_touch = wide < 900
  tab = open_kept(none, size: (wide, high), has_touch: is_touch)
  tab.set_frame_rate(4)
  var harmful = List<Text>(), tried = 0
  for screen in Screen.all {
    show(tab, screen)
    for button in tab.texts(css(if screen == :giving_up { "dialog button" } else { "button" })) {
      // Each turn tries the next of the controls that this button uncovers.
      var turn = 0
      loop {
        show(tab, screen)
        spots = press_and_uncover(tab, button, is_touch)
        spot = spots.get(turn) else break
        marks = kept_marks(tab)
        wait(300ms)
        press_at(tab, spot, is_touch: is_touch, held: 300ms)
        if kept_marks(tab) != marks { harmful.push("{screen.name}: {button}") }
        tried += 1
        turn += 1
        if turn == spots.size { break }
      }
    }
  }

  expect harmful == [] and tried > 0
}

test "a double tap on the last window doesn't lose the report" {
  set_time_limit(120s)
  tab = open_kept(kept_usual("looking", [false; 39]), size: (360, 640), has_touch: true)
  spot = spot_in(tab, "Only cloud")
  for _ in 0..2 { press_at(tab, spot) }

  // On a phone the report's button turns up near the finger, so it takes no tap while it settles.
  wait_out(:pause)
  expect tab.is_disabled("Another storm")
  press_at(tab, spot_in(tab, "Another storm"))
  wait_out(:settling)
  expect tab.is_enabled("Another storm") and tab.is_visible("Too cautious to tell")
  expect tab.count(css("dialog")) == 0 and storm_of(tab) == 7
}

test "a late tap on \"Take back\" leaves the report" {
  set_time_limit(120s)
  tab = open_kept(kept_usual("looking", [false; 39]), size: (360, 640), has_touch: true)
  corner = spot_in(tab, "Take back", across: 0.95, down: 0.95)
  tab.tap("Only cloud")
  wait_out(:pause)
  wait(450ms)
  press_at(tab, corner)
  expect_report_kept(tab)
}

test "a slow second press on a close-up's \"Close\" leaves the report" {
  set_time_limit(120s)
  is_touch = each(true, false)
  tab = open_kept(kept_usual("report", [false; 40]), size: (390, 664), has_touch: true)
  tab.tap(css("li:first-child > .tile"))
  wait(1s)
  tab.scroll_by(css("dialog"), 0.0, 2000.0)
  foot = spot_in(tab, "Close", across: 0.8, down: 0.95)
  for _ in 0..2 {
    press_at(tab, foot, is_touch: is_touch)
    wait(450ms)
  }

  expect_report_kept(tab)
}
