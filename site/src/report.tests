import test_tabs { BrowserTab, css, wait }
import ./arcs
import ./helpers {
  at_color_report, at_first_window, color_answers, color_in, color_on_page, expect_report_kept,
  finish_watch, kept_colors, kept_usual, open_first_window, open_kept, play, play_well, press_at,
  spot_in, start_another_storm, storm_of, wait_out,
}
import ./panorama
import ./turns
import ./wording { expected_words }

with test_tabs

fn figures(tab: BrowserTab) -> List<Text> { tab.texts(css(".figures dd")) }

// The verdict and its explanation, as they're read together.
fn verdict(tab: BrowserTab) -> Text { tab.texts(css(".summary hgroup")).join("") }

test "a watcher who is never fooled but sees only strong bows is steady, and is told why" {
  set_time_limit(120s)
  tab = at_first_window()
  _ = play(tab, (_, strength) => strength >= 9)
  expect verdict(tab) == expected_words(:steady)

  // 20 + 80 × ln(24 / 9) / ln(24) is 45.
  expect figures(tab)[..2] == ["9.0 parts in 255", "45 of 100"]
  expect tab.texts(css(".parts [aria-current=step]")) == ["Reveal"]

  tab.click("How this was measured")
  expect tab.has_text(css("details"), "takes 6% off it. A score of 60 or more is sharp.")
}

test "a watcher who imagined a bow isn't told that empty sky didn't fool them" {
  set_time_limit(120s)
  tab = at_first_window()
  var empties = 0
  _ = play(tab, (_, strength) => {
    if strength == 0 { empties += 1 }
    strength == 0 and empties == 1
  })

  expect figures(tab)[3] == "1 in 20 empty windows"
  expect verdict(tab)
    == "Too cautious to tell Empty sky fooled you only once, but you found too few bows to measure. "
      + "Next time, say yes to a faint one."
}

fn number_in(tab: BrowserTab, target: Str, attribute: Str) -> F64 {
  tab.attribute(target, attribute)?.to_float() else panic("{target} has no {attribute}")
}

test "saying yes to everything scores nothing, and another storm starts afresh" {
  set_time_limit(240s)
  tab = at_first_window()
  first_storm = storm_of(tab)
  _ = play(tab, (_, _) => true)
  expect tab.texts(css(".verdict")) == ["Eager guessing"]
  expect verdict(tab) == expected_words(:eager)
  expect figures(tab) == ["Not measured", "0 of 100", "20 of 20", "20 in 20 empty windows"]
  expect tab.count(css(".limit")) == 0

  start_another_storm(tab)
  expect storm_of(tab) != first_storm
  wait(100ms)
  corner = color_in(panorama.plain(storm_of(tab)).bytes, arcs.width, 1100, 50)
  expect color_on_page(tab, css(".sky"), 1100, 50) == corner
  tab.click("Follow the bows")
  expect tab.texts(css("output")) == ["0°"] and tab.count(css(".placed")) == 0
  for bow in ["inner", "outer"] {
    tab.type("Place on the {bow} bow", "50")
    tab.click("It ends here")
  }

  open_first_window(tab)
  expect tab.is_visible("Window 1 of 40")

  // These answers are right only if the bows come in the new storm's own order.
  _ = play(tab, (_, strength) => strength > 0)
  expect figures(tab)[2..] == ["20 of 20", "0 in 20 empty windows"]
  expect verdict(tab) == expected_words(:sharp)
  expect tab.texts(css("tbody tr")).size == 2
}

test "the figures and the chart describe the answers that were given" {
  set_time_limit(120s)
  tab = at_first_window()
  answers = play_well(tab).answers
  found = answers.count(answer => answer.outcome.has_bow and answer.strength >= 4)

  // 20 + 80 × ln(24 / 4) / ln(24) is 65, and 6% off that leaves 61.
  expect figures(tab) == ["4.0 parts in 255", "61 of 100", "{found} of 20", "1 in 20 empty windows"]
  expect tab.texts(css(".verdict")) == ["Sharp sight"]
  expect verdict(tab)
    == "Sharp sight You found very faint bows. "
      + "Empty sky fooled you too, and that cost you some of your score."
  expect tab.texts(css(".legend li")) == ["Found", "Missed", "Imagined", "Empty", "Your limit"]

  // The top is at 14 and the bottom at 194, and a halving of strength is 39.3 lower.
  heights = Map.of(
    [(24, 14.0), (14, 44.5), (9, 69.6), (6, 92.5), (4, 115.5), (3, 131.8), (2, 154.7)],
    row => row,
  )
  expect number_in(tab, css(".limit"), "y1") == 115.5
  corners = (tab.attribute(css("polyline"), "points") else "").words().list().map(at => copy at)
  expect corners.size == 40
  expect tab.texts(css(".chart text")) == ["24", "14", "9", "6", "4", "3", "2", "1"]
  for i, answer in answers {
    dot = css(".chart circle:nth-of-type({i + 1}).is-{answer.outcome.name}")
    expect number_in(tab, dot, "cy") == heights.get(answer.strength)
    expect number_in(tab, dot, "cx").is_near(40.0 + 14.1 * F64(i), 0.2)
    expect corners[i] == "{number_in(tab, dot, "cx")},{number_in(tab, dot, "cy")}"
  }
}

fn headline(tab: BrowserTab) -> Text { tab.texts(css(".headline")).join("") }

const caution = "The result depends on your screen, and isn't a test for color blindness."

test "each color has its own verdict, figures and chart, and there's no overall score" {
  set_time_limit(180s)
  said_yes = color_answers(7, [4, 3, 6])
  tab = at_color_report(said_yes)
  expect headline(tab)
    == "You lose blue first "
      + "To see it reliably, you needed blue at least 1.5 times as strong as either other color. {caution}"
  expect tab.texts(css(".summary hgroup")) == [
    "Red: {expected_words(:sharp)}",
    "Green: {expected_words(:sharp)}",
    "Blue: {expected_words(:steady)}",
  ]
  expect figures(tab).size == 12

  for i, (limit, score, height) in [("4.0", 65, 115.5), ("3.0", 72, 131.8), ("6.0", 55, 92.5)] {
    answers = turns.round_of(7, Hue.all[i], said_yes).answers
    found = answers.count(answer => answer.outcome.said_yes)
    part = ".summary:nth-of-type({i + 1})"
    expect tab.texts(css("{part} dt"))[0] == "Faintest {Hue.all[i].name} reliably seen"
    expect tab.texts(css("{part} dd"))
      == ["{limit} parts in 255", "{score} of 100", "{found} of 20", "0 in 20 empty windows"]
    expect number_in(tab, css("{part} .limit"), "y1") == height
    for turn, answer in answers {
      expect tab.count(css("{part} circle:nth-of-type({turn + 1}).is-{answer.outcome.name}")) == 1
    }
  }
}

test "saying yes to every green window is given as the reason that no color is named" {
  set_time_limit(180s)
  tab = at_color_report(color_answers(7, [4, 0, 6]))
  expect headline(tab)
    == "The colors can't be compared "
      + "Green was “Eager guessing”, since you said yes to a third or more of its empty windows. {caution}"
  expect tab.texts(css(".summary h3"))
    == ["Red: Sharp sight", "Green: Eager guessing", "Blue: Steady sight"]
  expect figures(tab)[4..8] == ["Not measured", "0 of 100", "20 of 20", "20 in 20 empty windows"]
}

test "a color that was never seen is lost first, and is shown as not measured" {
  set_time_limit(180s)
  tab = at_color_report(color_answers(7, [4, 3, 25]))
  expect tab.texts(css(".verdict")) == ["You lose blue first"]
  expect figures(tab)[8..] == ["Not measured", "0 of 100", "0 of 20", "0 in 20 empty windows"]
  expect tab.count(css(".limit")) == 2 and not tab.screen().contains("24.0")
}

test "a color watch's report fits a phone, even with its longest headline" {
  set_time_limit(180s)
  tab = at_color_report(List.filled(120, false))
  tab.resize(360, 640)
  expect tab.texts(css(".verdict")) == ["The colors can't be compared"]
  expect not tab.overflows_horizontally(css("html"))
}

test "a late tap on \"Take back\" leaves the report" {
  set_time_limit(120s)
  tab = open_kept(kept_usual("looking", [false; 39]), size: (360, 640), has_touch: true)
  corner = spot_in(tab, "Take back", across: 0.95, down: 0.95)
  tab.tap("Only cloud")
  wait_out(:pause)
  wait(450ms)
  press_at(tab, corner)
  expect_report_kept(tab)
}

test "a slow second press on a close-up's \"Close\" leaves the report" {
  set_time_limit(120s)
  is_touch = each(true, false)
  tab = open_kept(kept_usual("report", [false; 40]), size: (390, 664), has_touch: true)
  tab.tap(css("li:first-child > .tile"))
  wait(1s)
  tab.scroll_by(css("dialog"), 0.0, 2000.0)
  foot = spot_in(tab, "Close", across: 0.8, down: 0.95)
  for _ in 0..2 {
    press_at(tab, foot, is_touch: is_touch)
    wait(450ms)
  }

  expect_report_kept(tab)
}

test "a flawless color watch names no color in its report or its line, and an older line stays" {
  set_time_limit(180s)
  said_yes = color_answers(936, [1, 1, 1])
  tab = open_kept(kept_colors("looking", said_yes[..119], storm: 936))
  tab.store(
    :local,
    "logbook",
    `{"entries":[{"number":1,"colors":{"headline":{"lost_first":"red"},"red":20,"green":10,"blue":10}}]}`,
  )

  finish_watch(tab, said_yes[119..], kind: :colors)
  expect headline(tab)
    == "No color goes clearly first "
      + "Red has the highest limit, but you missed none of the red bows, so no color is named. {caution}"
  expect tab.texts(css("tbody tr")) == [
    "No. 2 No color goes clearly first Red 2.0, green 1.0, blue 1.0 – –",
    "No. 1 You lose red first Red 2.0, green 1.0, blue 1.0 – –",
  ]
}

const told_apart =
  "You told bows from cloud, but didn't see even the strongest reliably enough for a limit. "
    + "Try a brighter screen or a darker room."

// In storm 638, these find 12 bows and imagine none.
const twelve_found: List<Bool> =
  "nnyyyynnnnnnnnynnnnnyyyynnnnnnnynynnnynn".bytes.map(key => key == 'y')

test "a watcher who found 12 bows and imagined none is told why there's no limit" {
  set_time_limit(120s)
  tab = open_kept(kept_usual("report", twelve_found, storm: 638))
  expect figures(tab) == ["Not measured", "0 of 100", "12 of 20", "0 in 20 empty windows"]
  expect verdict(tab) == "Too cautious to tell {told_apart}"
}

test "with no limit, the marks are set only against the real ends, and the legend has no limit" {
  set_time_limit(120s)
  kept = kept_usual("looking", twelve_found[..39], storm: 638).replace(":80,", ":148,")
  tab = open_kept(kept)
  finish_watch(tab, twelve_found[39..])
  expect tab.texts(css(".findings p")) == [
    "You followed it to 148°, but it had ended at 119°. The last 29° were plain cloud.",
    "You followed it to 60°, where its strength was 4.5. It went on to 91°.",
  ]
  expect tab.texts(css(".legend li")) == ["Found", "Missed", "Imagined", "Empty"]

  // Only a report that has just taken a window's place holds this button back.
  tab.reload()
  expect tab.is_enabled("Another storm")
}

// Storm 936's answers as `color_answers` gives them, but with a no to every second red bow.
fn with_half_the_red_bows(faintest: [Int; 3]) -> List<Bool> {
  var said_yes = color_answers(936, faintest), red_bows = 0
  for number in 0..120 by 3 {
    if not said_yes[number] { continue }
    red_bows += 1
    said_yes[number] = red_bows % 2 == 1
  }

  said_yes
}

test "a watcher who found every other red bow is told why there's no limit for red" {
  set_time_limit(180s)
  said_yes = with_half_the_red_bows([1, 4, 4])
  tab = open_kept(kept_colors("report", said_yes, storm: 936), has_touch: true)
  expect figures(tab)[..3] == ["Not measured", "0 of 100", "10 of 20"]
  expect figures(tab)[4] == "4.0 parts in 255" and figures(tab)[8] == "4.0 parts in 255"
  expect tab.texts(css(".summary hgroup"))[0] == "Red: Too cautious to tell {told_apart}"
  expect headline(tab)
    == "You lose red first "
      + "You told red bows from cloud, but didn't see even the strongest reliably enough for a limit. "
      + "You reliably saw both other colors at a strength of 16 or less. {caution}"
}

test "two colors that are too cautious to tell are each given their own reason" {
  set_time_limit(180s)
  said_yes = with_half_the_red_bows([1, 25, 1])
  tab = open_kept(kept_colors("report", said_yes, storm: 936), has_touch: true)
  expect figures(tab)[2] == "10 of 20" and figures(tab)[6] == "0 of 20"
  expect figures(tab)[8..10] == ["1.0 parts in 255", "100 of 100"]
  expect headline(tab)
    == "The colors can't be compared "
      + "Red was “Too cautious to tell”, since you told its bows from cloud, "
      + "but didn't see even the strongest reliably enough for a limit. "
      + "Green was “Too cautious to tell”, since you found too few of its bows to measure. {caution}"
}

test "only a color report explains its colors, and only a usual one shows the wide sky" {
  set_time_limit(180s)
  (kept, is_usual, about_windows) = each(
    (
      kept_colors("report", with_half_the_red_bows([1, 25, 1]), storm: 936),
      false,
      "Each pixel's difference from the plain sky has been multiplied.",
    ),
    (
      kept_usual("report", [false; 40]),
      true,
      "The same boost finds nothing at all in an empty window.",
    ),
  )

  tab = open_kept(kept, has_touch: true)
  tab.click("How this was measured")
  expect tab.has_text(css("details"), "Each color is measured by itself") == not is_usual
  expect tab.is_visible("What was really there") == is_usual
  introduction = tab.texts(css("section:has(.gallery) > hgroup")).join("")
  expect introduction.starts_with("Your windows {about_windows}")
}
