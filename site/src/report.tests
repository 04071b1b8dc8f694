// The report's figures and charts. wording.tests has its sentences.
import test_tabs { BrowserTab, css, wait }
import ./arcs
import ./helpers {
  at_color_report, at_first_window, caution, color_answers, color_in, color_on_page, figures_shown,
  headline_words, open_first_window, play, play_well, start_another_storm, storm_of, verdict_words,
}
import ./panorama
import ./turns
import ./wording { expected_words }

with test_tabs

fn number_in(tab: BrowserTab, target: Str, attribute: Str) -> F64 {
  tab.attribute(target, attribute)?.to_float() else panic("{target} has no {attribute}")
}

test "saying yes to everything scores nothing, and another storm starts afresh" {
  set_time_limit(240s)
  tab = at_first_window()
  first_storm = storm_of(tab)
  _ = play(tab, (_, _) => true)
  expect tab.texts(css(".verdict")) == ["Eager guessing"]
  expect verdict_words(tab) == expected_words(:eager)
  expect figures_shown(tab) == ["Not measured", "0 of 100", "20 of 20", "20 in 20 empty windows"]
  expect tab.count(css(".limit")) == 0

  start_another_storm(tab)
  expect storm_of(tab) != first_storm
  wait(100ms)
  corner = color_in(panorama.plain(storm_of(tab)).bytes, arcs.width, 1100, 50)
  expect color_on_page(tab, css(".sky"), 1100, 50) == corner
  tab.click("Follow the bows")
  expect tab.texts(css("output")) == ["0°"] and tab.count(css(".placed")) == 0
  for bow in ["inner", "outer"] {
    tab.type("Place on the {bow} bow", "50")
    tab.click("It ends here")
  }

  open_first_window(tab)
  expect tab.is_visible("Window 1 of 40")

  // These answers are right only if the bows come in the new storm's own order.
  _ = play(tab, (_, strength) => strength > 0)
  expect figures_shown(tab)[2..] == ["20 of 20", "0 in 20 empty windows"]
  expect verdict_words(tab) == expected_words(:sharp)
  expect tab.texts(css("tbody tr")).size == 2
}

test "the figures and the chart describe the answers that were given" {
  set_time_limit(120s)
  tab = at_first_window()
  answers = play_well(tab).answers
  found = answers.count(answer => answer.outcome.has_bow and answer.strength >= 4)

  // 20 + 80 × ln(24 / 4) / ln(24) is 65, and 6% off that leaves 61.
  expect figures_shown(tab)
    == ["4.0 parts in 255", "61 of 100", "{found} of 20", "1 in 20 empty windows"]
  expect tab.texts(css(".verdict")) == ["Sharp sight"]
  expect verdict_words(tab)
    == "Sharp sight You found very faint bows. "
      + "Empty sky fooled you too, and that cost you some of your score."
  expect tab.texts(css(".legend li")) == ["Found", "Missed", "Imagined", "Empty", "Your limit"]

  // The top is at 14 and the bottom at 194, and a halving of strength is 39.3 lower.
  heights = Map.of(
    [(24, 14.0), (14, 44.5), (9, 69.6), (6, 92.5), (4, 115.5), (3, 131.8), (2, 154.7)],
    row => row,
  )
  expect number_in(tab, css(".limit"), "y1") == 115.5
  corners = (tab.attribute(css("polyline"), "points") else "").words().list().map(at => copy at)
  expect corners.size == 40
  expect tab.texts(css(".chart text")) == ["24", "14", "9", "6", "4", "3", "2", "1"]
  for i, answer in answers {
    dot = css(".chart circle:nth-of-type({i + 1}).is-{answer.outcome.name}")
    expect number_in(tab, dot, "cy") == heights.get(answer.strength)
    expect number_in(tab, dot, "cx").is_near(40.0 + 14.1 * F64(i), 0.2)
    expect corners[i] == "{number_in(tab, dot, "cx")},{number_in(tab, dot, "cy")}"
  }
}

test "each color has its own verdict, figures and chart, and there's no overall score" {
  set_time_limit(180s)
  said_yes = color_answers(7, [4, 3, 6])
  tab = at_color_report(said_yes)
  expect headline_words(tab)
    == "You lose blue first "
      + "To see it reliably, you needed blue at least 1.5 times as strong as either other color. {caution}"
  expect tab.texts(css(".summary hgroup")) == [
    "Red: {expected_words(:sharp)}",
    "Green: {expected_words(:sharp)}",
    "Blue: {expected_words(:steady)}",
  ]
  expect figures_shown(tab).size == 12

  for i, (limit, score, height) in [("4.0", 65, 115.5), ("3.0", 72, 131.8), ("6.0", 55, 92.5)] {
    answers = turns.round_of(7, Hue.all[i], said_yes).answers
    found = answers.count(answer => answer.outcome.said_yes)
    part = ".summary:nth-of-type({i + 1})"
    expect tab.texts(css("{part} dt"))[0] == "Faintest {Hue.all[i].name} reliably seen"
    expect tab.texts(css("{part} dd"))
      == ["{limit} parts in 255", "{score} of 100", "{found} of 20", "0 in 20 empty windows"]
    expect number_in(tab, css("{part} .limit"), "y1") == height
    for turn, answer in answers {
      expect tab.count(css("{part} circle:nth-of-type({turn + 1}).is-{answer.outcome.name}")) == 1
    }
  }
}

test "a color that was never seen is lost first, and is shown as not measured" {
  set_time_limit(180s)
  tab = at_color_report(color_answers(7, [4, 3, 25]))
  expect tab.texts(css(".verdict")) == ["You lose blue first"]
  expect figures_shown(tab)[8..] == ["Not measured", "0 of 100", "0 of 20", "0 in 20 empty windows"]
  expect tab.count(css(".limit")) == 2 and not tab.screen().contains("24.0")
}

test "a color watch's report fits a phone, even with its longest headline" {
  set_time_limit(180s)
  tab = at_color_report(List.filled(120, false))
  tab.resize(360, 640)
  expect tab.texts(css(".verdict")) == ["The colors can't be compared"]
  expect not tab.overflows_horizontally(css("html"))
}
