import test_tabs { BrowserTab, css, role, wait }
import ./helpers {
  at_color_report, at_first_window, color_answers, color_in, color_on_page, expect_words_in_sight,
  kept_colors, kept_usual, open_kept, play_well, storm_of, views,
}
import ./staircase { Outcome }

with test_tabs

// How much greener a tile's boosted layer is than the one under it, where a bow would cross.
fn boost_in_tile(tab: BrowserTab, number: Int, window: Porthole) -> Int {
  tile = ".gallery li:nth-child({number + 1})"
  scale = tab.bounding_box(css("{tile} .layers")).width / F64(porthole.side)
  (x, y) = (scale * F64(window.crossing.x), scale * F64(window.crossing.y))
  tab.color_at(css("{tile} .boosted"), x, y).g
    - tab.color_at(css("{tile} .pane:first-child"), x, y).g
}

// The color under a tile's boosted layer, which is all that shows once the boost is turned off.
fn unboosted_in_tile(tab: BrowserTab, number: Int, x: Int, y: Int) -> List<Int> {
  pane = css(".gallery li:nth-child({number + 1}) .pane:first-child")
  scale = tab.bounding_box(pane).width / F64(porthole.side)
  color = tab.color_at(pane, scale * (F64(x) + 0.5), scale * (F64(y) + 0.5))
  [color.r, color.g, color.b]
}

test "each window is shown as it was answered, and only a real bow comes out in the boost" {
  set_time_limit(180s)
  tab = at_first_window()
  answers = play_well(tab).answers
  storm = storm_of(tab)
  wait(1s)

  labels = answers.map(answer => match (answer.outcome.has_bow, answer.outcome.said_yes) {
    (true, true) => "Found"
    (true, false) => "Missed"
    (false, true) => "Imagined"
    (false, false) => "Empty"
  })

  expect tab.texts(css(".tile")) == labels.map(label => copy label)

  for outcome in [Outcome.imagined, Outcome.missed] {
    number = answers.find_where(answer => answer.outcome == outcome) else panic("none was given")
    window = Porthole(storm, number)
    (x, y) = (window.crossing.x, window.crossing.y)
    sky = color_in(window.plain.bytes, porthole.side, x, y)
    in_tile = boost_in_tile(tab, number, window)
    expect if outcome == :imagined { in_tile == 0 } else { in_tile > 40 }

    tab.click("Window {number + 1}: {labels[number]}")
    story = tab.texts(css("dialog p")).join("")
    shown = color_on_page(tab, role(:img, "What you were shown"), x, y)
    boosted = color_on_page(tab, role(:img, "Boosted"), x, y)
    expect color_on_page(tab, role(:img, "The plain sky"), x, y) == sky
    if outcome == :imagined {
      expect story
        == "You said there was a bow, but it was only cloud. 0 pixels differ from the plain sky."
      expect shown == sky and boosted == sky
    } else {
      changed = Evidence.of(window, answers[number]).changed_pixels.with_commas()
      expect story
        == "You said it was only cloud, but there was a bow. "
          + "{changed} pixels differ from the plain sky, by at most 3 in 255."
      expect shown[1] == sky[1] + 3 and boosted[1] == sky[1] + 72
    }

    tab.press("escape")
    expect tab.count(css("dialog")) == 0
    expect unboosted_in_tile(tab, number, x, y) == shown
  }

  for (outcome, story) in [
    (Outcome.found, "You said there was a bow, and there was."),
    (Outcome.dismissed, "You said it was only cloud, and it was. 0 pixels differ"),
  ] {
    number = answers.find_where(answer => answer.outcome == outcome) else panic("none was given")
    tab.click("Window {number + 1}: {labels[number]}")
    expect tab.texts(css("dialog hgroup")).join("").starts_with("Window {number + 1} {story}")
    tab.click("Close")
  }

  tab.type("Contrast boost", "50")
  expect tab.attribute(css("li:first-child .boosted"), "style") == "opacity: 0.5;"
}

test "a color watch's 120 windows are grouped by color, and each bow is boosted in its own" {
  set_time_limit(300s)
  said_yes = color_answers(7, [4, 0, 6])
  tab = at_color_report(said_yes)
  wait(1s)
  expect tab.texts(css(".group")) == ["Red", "Green", "Blue"] and tab.count(css(".tile")) == 120

  for channel, hue in Hue.all {
    answers = turns.round_of(7, hue, said_yes).answers
    labels = List.filled_by(40, turn => {
      "Window {3 * turn + channel + 1}: {wording.label_of(answers[turn].outcome)}"
    })

    for turn, label in labels {
      tile = css(".gallery:nth-of-type({channel + 1}) li:nth-child({turn + 1}) button")
      expect tab.attribute(tile, "aria-label") == label
    }

    for has_bow in [true, false] {
      turn =
        answers.find_last_where(it => it.outcome.has_bow == has_bow) else panic("none was shown")
      window = Porthole(7, 3 * turn + channel)
      (x, y) = (window.crossing.x, window.crossing.y)
      var shown = color_in(window.plain.bytes, porthole.side, x, y), boosted = copy shown
      if has_bow {
        shown[channel] += answers[turn].strength
        boosted[channel] += 72
      }

      tab.click(labels[turn])
      expect tab.texts(css("dialog h2")) == ["Window {3 * turn + channel + 1}, for {hue.name}"]
      expect color_on_page(tab, role(:img, "What you were shown"), x, y) == shown
      expect color_on_page(tab, role(:img, "Boosted"), x, y) == boosted
      tab.click("Close")
    }
  }
}

test "in every view a close-up opens at its words, and closing it leaves the report where it was" {
  set_time_limit(400s)
  (kept, last) =
    each((kept_usual("report", [false; 40]), 40), (kept_colors("report", [false; 120]), 120))
  tab = open_kept(kept, has_touch: true)
  for (width, height) in views {
    tab.resize(width, height)
    for (number, way_out) in [(1, "Close"), (last / 2, "escape"), (last, "enter")] {
      tile = css(".tile[aria-label^='Window {number}:']")
      tab.hover(tile)
      before = tab.bounding_box(css(".report"))
      if number == 1 {
        tab.tap(tile)
        wait(1s)
      } else {
        tab.click(tile)
      }

      expect_words_in_sight(tab, "dialog", height)
      if way_out == "Close" { tab.click(way_out) } else { tab.press(way_out) }
      expect tab.count(css("dialog")) == 0 and tab.bounding_box(css(".report")) == before
    }
  }
}
