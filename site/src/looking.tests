import test_tabs { BrowserTab, css, open_blank_tab, open_tab, role, wait }
import ./helpers {
  Timer, at_first_window, color_answers, color_in, color_on_page, expect_drawn, expect_no_hint,
  expect_words_in_sight, is_in_sight, mark_bows, open_first_color_window, open_first_window,
  open_kept, press_answer, reply, storm_of, views, wait_almost, wait_out, wait_the_rest,
}
import ./kinds { Kind }
import ./porthole { side }
import ./turns

with test_tabs

fn progress(tab: BrowserTab) -> Text { tab.texts(css("hgroup [role=status]")).join("") }

fn strength_shown(tab: BrowserTab) -> Text {
  tab.texts(css(".ladder [aria-current=true]")).join("")
}

// Reads from the canvas how much greener than the plain sky it is, where a bow would cross.
fn strength_drawn(tab: BrowserTab, target: Str, porthole: Porthole) -> Int {
  (x, y) = (porthole.crossing.x, porthole.crossing.y)
  color_on_page(tab, target, x, y)[1] - color_in(porthole.plain.bytes, side, x, y)[1]
}

test "the examples show what their captions say" {
  set_time_limit(120s)
  tab = open_tab("/")
  mark_bows(tab, 80, 60)
  porthole = Porthole(storm_of(tab), window_count)
  expect strength_drawn(tab, role(:img, "An example with a bow"), porthole) == 14
  expect strength_drawn(tab, role(:img, "An example with no bow"), porthole) == 0
  expect_drawn(tab, role(:img, "An example with a bow"), porthole.pixels(14), side)
  expect_drawn(tab, role(:img, "An example with no bow"), porthole.plain.bytes, side)
}

test "the canvas holds the plain sky, or a bow of the stated strength, down to the faintest" {
  set_time_limit(120s)
  tab = at_first_window()
  storm = storm_of(tab)
  var drawn = List<Int>()
  for number in 0..window_count {
    porthole = Porthole(storm, number)
    strength = strength_drawn(tab, css(".pane"), porthole)
    expect strength == 0 or "{strength}" == strength_shown(tab)
    expected = porthole.pixels(Strength.of(strength))
    for y in 100..200 by 40 {
      expect color_on_page(tab, css(".pane"), 150, y) == color_in(expected, side, 150, y)
    }

    expect_drawn(tab, css(".pane"), expected, 16, from: 16 * number)
    drawn.push(strength)
    reply(tab, strength > 0, is_last: number == 39)
  }

  bows = drawn.filter(strength => strength > 0)
  expect bows.size == 20 and bows.first() == 24 and bows.last() == 1
  expect bows == bows.sorted().reversed()
}

test "saying yes again and again never makes the bow fainter" {
  tab = at_first_window()
  for _ in 0..10 {
    tab.click("A bow")
    wait_out(:pause)
    expect strength_shown(tab) == "24"
  }

  reply(tab, false)
  expect progress(tab) == "Window 12 of 40"
  expect tab.count(css(".answered")) == 11 and tab.count(css(".answered.yes")) == 10
}

test "a usual watch's ladder moves only when the next window opens, after a right answer or a wrong one" {
  set_time_limit(120s)
  tab = at_first_window()
  var expected = round.Round(storm_of(tab)), moves = Set<Int>()
  for number in 0..20 {
    before = expected.strength()
    says_yes = (expected.bow() is not none) != (number % 10 == 9)
    press_answer(tab, says_yes)
    wait_almost(:pause)
    expect strength_shown(tab) == "{before}" and tab.count(css(".shut")) == 1

    wait_the_rest()
    expected.answer(says_yes)
    expect strength_shown(tab) == "{expected.strength()}" and tab.count(css(".shut")) == 0
    moves.add((expected.strength() - before).clamp(-1, 1))
  }

  expect moves.size == 3
}

test "a double click answers one window" {
  tab = at_first_window()
  tab.double_click("Only cloud")
  wait(2s)
  expect progress(tab) == "Window 2 of 40" and tab.count(css(".answered.yes")) == 0
}

test "the next window stays shut for its moment, or its pause, and takes no answer until it opens" {
  (count, timer) = each((120, Timer.settling), (40, Timer.pause))
  tab = open_tab("/")
  if count == 40 { mark_bows(tab, 80, 60) } else { tab.click("Start a color watch") }
  open_first_window(tab)
  tab.press("n")
  wait_almost(timer)
  tab.press("y")
  expect progress(tab) == "Window 2 of {count}" and tab.count(css(".shut")) == 1
  wait_the_rest()
  expect tab.count(css(".shut")) == 0
}

test "a key that's held down answers one window" {
  key = each("y", "enter")
  tab = at_first_window()
  tab.focus("A bow")
  tab.key_down(key)
  wait(2s)
  tab.key_repeat(key)
  tab.key_up(key)
  expect progress(tab) == "Window 2 of 40"
}

test "a capital Y or N answers, and Ctrl+Y doesn't" {
  tab = at_first_window()
  for (key, answered) in [("shift+y", 1), ("shift+n", 2), ("ctrl+y", 2)] {
    tab.press(key)
    wait_out(:pause)
    expect tab.count(css(".answered")) == answered and tab.count(css(".yes")) == 1
  }
}

test "the keys answer nothing until a window is open" {
  tab = open_tab("/")
  mark_bows(tab, 80, 60)
  tab.press("y")
  tab.click("Open the first window")
  tab.press("y")
  wait(1s)
  expect progress(tab) == "Window 1 of 40"
}

// Expects the whole circle, at its own size, and both answers to be inside a view of this size, and
// "Take back" too if it's at least 667 wide.
fn expect_circle_in_sight(tab: BrowserTab, width: Int, height: Int) {
  [circle, yes, no, back] =
    tab.bounding_boxes(css(".pane, .replies button")) else panic("one is hidden")
  expect not back.overlaps(circle) and not back.overlaps(yes) and not back.overlaps(no)
  expect circle.width == 288.0 and circle.height == 288.0
  expect not circle.overlaps(yes) and not circle.overlaps(no) and not yes.overlaps(no)
  for (name, box) in [
    ("the circle", circle),
    ("A bow", yes),
    ("Only cloud", no),
    ("Take back", back),
  ] {
    if name == "Take back" and width < 667 { continue }
    expect (width, height, name, is_in_sight(box, width, height)) == (width, height, name, true)
  }
}

test "a phone held sideways shows the circle and its buttons at every window" {
  set_time_limit(120s)
  (width, height) = each((844, 340), (667, 320))
  tab = open_tab("/")
  tab.resize(width, height)
  mark_bows(tab, 80, 60)
  open_first_window(tab)
  for number in 0..window_count {
    expect_circle_in_sight(tab, width, height)
    reply(tab, number % 2 == 0, is_last: number == 39)
  }
}

// The widths are the least, those either side of where the styles change, and a wide one. A page
// may still be scrolled from the briefing, so each view is tried at both ends of its scrolling.
test "every view from 667 by 320 up shows the circle and its buttons, however it's scrolled" {
  set_time_limit(300s)
  width = each(667, 832, 833, 1920)
  tab = at_first_window()
  for height in 320..=800 by 20 {
    for tried in [height, height + 19] {
      tab.resize(width, tried)
      for distance in [1000.0, -1000.0] {
        tab.scroll_by(css(".eyepiece"), 0.0, distance)
        expect_circle_in_sight(tab, width, tried)
      }
    }
  }
}

test "an upright phone and a desktop have the circle in the middle, and the buttons below it" {
  tab = at_first_window()
  for (width, height) in [(360, 560), (390, 800), (768, 1024), (1366, 625), (1280, 800)] {
    tab.resize(width, height)
    circle = tab.bounding_box(css(".pane"))
    expect circle.x + 144.0 == F64(width) / 2.0
    expect tab.bounding_box("A bow").y > circle.y + 288.0
  }
}

test "a color watch's briefing shows each color and plain cloud, and leads back" {
  set_time_limit(120s)
  tab = open_tab("/")
  storm = storm_of(tab)
  expect tab.has_text(css(".panel"), "A color watch takes about six minutes")
  tab.click("Start a color watch")
  expect tab.texts(css("figcaption")) == ["A red bow", "A green bow", "A blue bow", "Only cloud"]
  expect tab.texts(css(".parts [aria-current=step]")) == ["Look"]
  example = Porthole(storm, 120)
  for hue in Hue.all {
    pixels = example.pixels(24, hue: hue)
    expect_drawn(tab, role(:img, "An example with a {hue.name} bow"), pixels, 60)
  }

  expect_drawn(tab, role(:img, "An example with no bow"), example.plain.bytes, 60)

  tab.click("Back")
  mark_bows(tab, 80, 60)
  open_first_window(tab)
  expect storm_of(tab) == storm and progress(tab) == "Window 1 of 40"
}

test "each of a color watch's windows names its color, and has only that color's bow and ladder" {
  set_time_limit(400s)
  tab = open_tab("/")
  tab.resize(667, 320)
  open_first_color_window(tab)
  storm = storm_of(tab)
  said_yes = color_answers(storm, [4, 3, 6])
  var rounds = Hue.all.map(hue => turns.round_of(storm, hue, []))
  for number, says_yes in said_yes {
    (bow, strength) = (rounds[number % 3].bow(), rounds[number % 3].strength())
    expect number > 3 or strength == 24
    expect_no_hint(tab, storm, said_yes[..number], strength, kind: :colors, is_on_offer: number > 0)
    expect_circle_in_sight(tab, 667, 320)

    porthole = Porthole(storm, number)
    (x, y) = (porthole.crossing.x, porthole.crossing.y)
    var expected = color_in(porthole.plain.bytes, side, x, y)
    expected[number % 3] += bow else 0
    expect color_on_page(tab, css(".pane"), x, y) == expected

    reply(tab, says_yes, kind: :colors, is_last: number == 119)
    rounds[number % 3].answer(says_yes)
  }

  expect tab.is_visible("You lose blue first")
}

test "each color's name is in sight with the circle and both buttons, and moves none of them" {
  set_time_limit(120s)
  tab = open_tab("/")
  open_first_color_window(tab)
  for (width, height) in [(667, 320), (844, 340), (833, 620), (360, 640), (1280, 800)] {
    tab.resize(width, height)
    circle = tab.bounding_box(css(".pane"))
    for _ in Hue.all {
      expect_circle_in_sight(tab, width, height)
      name = tab.bounding_box(css("h2 strong"))
      expect is_in_sight(name, width, height)
      expect tab.bounding_box(css(".pane")) == circle and not name.overlaps(circle)
      reply(tab, false, kind: :colors)
    }
  }
}

test "the color's name is in sight on an upright phone that was scrolled to leave the briefing" {
  tab = open_tab("/")
  tab.resize(375, 550)
  open_first_color_window(tab)
  expect tab.bounding_box(css("h2 strong")).y >= 0.0
  expect_circle_in_sight(tab, 375, 550)

  // Later windows leave the page wherever it's been scrolled.
  tab.scroll_by(css(".eyepiece"), 0.0, 1000.0)
  circle = tab.bounding_box(css(".pane"))
  reply(tab, false, kind: :colors)
  expect tab.bounding_box(css(".pane")) == circle and tab.bounding_box(css("h2 strong")).y < 0.0
}

test "an answer is taken back by a tap in the lowest view, and the answers' buttons stay put" {
  set_time_limit(120s)
  (width, height) = each((667, 320), (667, 620), (360, 640), (1280, 800))
  tab = open_blank_tab()
  tab.add_touch_screen()
  tab.visit("/")
  tab.resize(width, height)
  open_first_color_window(tab)
  expect_circle_in_sight(tab, width, height)
  expect tab.bounding_box(css("h2 strong")).y >= 0.0
  places = tab.bounding_boxes(css(".answers button"))
  for (button, window) in [("A bow", 2), ("Take back", 1)] {
    tab.tap(button)
    wait_almost(:settling)
    expect progress(tab) == "Window {window} of 120"
    expect tab.bounding_boxes(css(".answers button")) == places
  }

  // The keys still answer, though the button that had the focus has been disabled.
  wait_the_rest()
  tab.press("y")
  expect progress(tab) == "Window 2 of 120"
}

test "both briefings tell how to take back an answer" {
  tab = open_tab("/")
  if each(false, true) { mark_bows(tab, 80, 60) } else { tab.click("Start a color watch") }
  expect tab.has_text(css(".looking hgroup"), "press “Take back” or Backspace")
}

test "in every view a briefing opens at its words, however the page was scrolled, and Enter goes on" {
  set_time_limit(400s)
  ((width, height), kind) = (each(views), each(Kind.all))
  tab = open_kept(none, size: (width, height), has_touch: true)
  if kind == :usual {
    mark_bows(tab, 80, 60)
    expect_words_in_sight(tab, "main", height)
    tab.reload()
    expect_words_in_sight(tab, "main", height)
    tab.click("Back")
    wait(1s)
  }

  tab.scroll_by(css("main h2"), 0.0, 1000.0)
  tab.click(if kind == :usual { "It ends here" } else { "Start a color watch" })
  expect_words_in_sight(tab, "main", height)
  tab.press("enter")
  expect progress(tab) == "Window 1 of {kind.window_count}"
  expect_circle_in_sight(tab, width, height)
}
