// What the report says, first of computed results, and then on the page.
import test_tabs { css }
import ./helpers {
  assessment_with, at_color_report, at_first_window, caution, color_answers, figures_shown,
  finish_watch, headline_words, kept_colors, kept_usual, open_kept, play, verdict_words,
}
import ./scoring { Tally, Verdict }

// These are for a watcher who imagined no bows, unless the verdict needs some.
pub table expected_words(verdict: Verdict) -> Str {
  :sharp    => "Sharp sight You found very faint bows, and knew an empty sky when you saw one. That's seeing, and not wishing."
  :steady   => "Steady sight You told bows from empty sky far better than guessing would. A darker room may take you further."
  :eager    => "Eager guessing You said yes to a third or more of the empty windows, so your yes tells little. Next time, wait until you see the curve."
  :cautious => "Too cautious to tell Empty sky didn't fool you, but you found too few bows to measure. Next time, say yes to a faint one."
  :unclear  => "Lost in the cloud Your answers show no strength at which you could reliably tell a bow from cloud. Try a brighter screen, and take your time."
}

// What has to be so for the report to say each sentence. Other advice is always allowed.
fn is_true_of(result: Assessment, sentence: Str) -> Bool {
  (found, imagined) = (result.tally.found, result.tally.imagined)
  is_very_faint = result.limit is some(limit) and limit < 50
  match sentence {
    "You found very faint bows, and knew an empty sky when you saw one" =>
      is_very_faint and imagined == 0
    "That's seeing, and not wishing" => result.limit is not none and imagined == 0
    "You found very faint bows" => is_very_faint
    "Empty sky fooled you too, and that cost you some of your score" => imagined > 0
    "Empty sky fooled you only once, but you found too few bows to measure" =>
      found - imagined < 7 and imagined == 1
    "You told bows from empty sky far better than guessing would" => found - imagined >= 7
    "You said yes to a third or more of the empty windows, so your yes tells little" =>
      3 * imagined >= 20
    "Empty sky didn't fool you, but you found too few bows to measure" =>
      found - imagined < 7 and imagined == 0
    "Your answers show no strength at which you could reliably tell a bow from cloud" =>
      result.limit is none
    "You told bows from cloud, but didn't see even the strongest reliably enough for a limit" =>
      found - imagined >= 7 and result.limit is none
    "Next time, say yes to a faint one" => found - imagined < 7
    else =>
      ["Next time, ", "Try a ", "A darker room may "].any(start => sentence.starts_with(start))
  }
}

const told_apart =
  "You told bows from cloud, but didn't see even the strongest reliably enough for a limit. "
    + "Try a brighter screen or a darker room."

// In storm 638, these find 12 bows and imagine none.
const twelve_found: List<Bool> =
  "nnyyyynnnnnnnnynnnnnyyyynnnnnnnynynnnynn".bytes.map(key => key == 'y')

// Storm 936's answers as `color_answers` gives them, but with a no to every second red bow.
fn with_half_the_red_bows(faintest: [Int; 3]) -> List<Bool> {
  var said_yes = color_answers(936, faintest), red_bows = 0
  for number in 0..120 by 3 {
    if not said_yes[number] { continue }
    red_bows += 1
    said_yes[number] = red_bows % 2 == 1
  }

  said_yes
}

test "each verdict has its own explanation" {
  for given in Verdict.all {
    found = if given is :sharp | :steady { 20 } else { 0 }
    tally = Tally { found, missed: 20 - found, imagined: 0, dismissed: 20 }
    result = Assessment { tally, limit: none, score: 0, verdict: given }
    expect "{given.title} {meaning_of(result)}" == expected_words(given)
  }
}

test "every sentence of an explanation is true, whatever was found and imagined" {
  var verdicts = Set<Verdict>(), untrue = Set<Text>()
  for found in 0..=20 {
    for imagined in 0..=20 {
      result = assessment_with(found, imagined)
      verdicts.add(result.verdict)
      for sentence in meaning_of(result).split('.') {
        if not sentence.is_blank() and not is_true_of(result, sentence.trim()) {
          untrue.add(sentence.trim())
        }
      }
    }
  }

  expect untrue == Set()
  expect verdicts.size == Verdict.all.size
}

test "a headline says that too few of a color's bows were found only if that's so" {
  others = [assessment_with(20, 0), assessment_with(20, 20), assessment_with(0, 0)]
  var untrue = Set<Text>(), is_tried = false
  for found in 0..=20 {
    for imagined in 0..=20 {
      if found - imagined < 7 { continue }
      red = assessment_with(found, imagined)
      if red.verdict == :cautious { is_tried = true }
      for green in others {
        for sentence in explanation_of(Comparison { red, green, blue: others[0] }).split('.') {
          if sentence.lower_ascii().contains("red ") and sentence.contains("too few") {
            untrue.add(sentence.trim())
          }
        }
      }
    }
  }

  expect untrue == Set() and is_tried
}

test "a watcher who is never fooled but sees only strong bows is steady, and is told why"
    with test_tabs {
  set_time_limit(120s)
  tab = at_first_window()
  _ = play(tab, (_, strength) => strength >= 9)
  expect verdict_words(tab) == expected_words(:steady)

  // 20 + 80 × ln(24 / 9) / ln(24) is 45.
  expect figures_shown(tab)[..2] == ["9.0 parts in 255", "45 of 100"]
  expect tab.texts(css(".parts [aria-current=step]")) == ["Reveal"]

  tab.click("How this was measured")
  expect tab.has_text(css("details"), "takes 6% off it. A score of 60 or more is sharp.")
}

test "a watcher who imagined a bow isn't told that empty sky didn't fool them" with test_tabs {
  set_time_limit(120s)
  tab = at_first_window()
  var empties = 0
  _ = play(tab, (_, strength) => {
    if strength == 0 { empties += 1 }
    strength == 0 and empties == 1
  })

  expect figures_shown(tab)[3] == "1 in 20 empty windows"
  expect verdict_words(tab)
    == "Too cautious to tell Empty sky fooled you only once, but you found too few bows to measure. "
      + "Next time, say yes to a faint one."
}

test "a watcher who found 12 bows and imagined none is told why there's no limit" with test_tabs {
  set_time_limit(120s)
  tab = open_kept(kept_usual("report", twelve_found, storm: 638))
  expect figures_shown(tab) == ["Not measured", "0 of 100", "12 of 20", "0 in 20 empty windows"]
  expect verdict_words(tab) == "Too cautious to tell {told_apart}"
}

test "with no limit, the marks are set only against the real ends, and the legend has no limit"
    with test_tabs {
  set_time_limit(120s)
  kept = kept_usual("looking", twelve_found[..39], storm: 638).replace(":80,", ":148,")
  tab = open_kept(kept)
  finish_watch(tab, twelve_found[39..])
  expect tab.texts(css(".findings p")) == [
    "You followed it to 148°, but it had ended at 119°. The last 29° were plain cloud.",
    "You followed it to 60°, where its strength was 4.5. It went on to 91°.",
  ]
  expect tab.texts(css(".legend li")) == ["Found", "Missed", "Imagined", "Empty"]

  // Only a report that has just taken a window's place holds this button back.
  tab.reload()
  expect tab.is_enabled("Another storm")
}

test "saying yes to every green window is given as the reason that no color is named"
    with test_tabs {
  set_time_limit(180s)
  tab = at_color_report(color_answers(7, [4, 0, 6]))
  expect headline_words(tab)
    == "The colors can't be compared "
      + "Green was “Eager guessing”, since you said yes to a third or more of its empty windows. {caution}"
  expect tab.texts(css(".summary h3"))
    == ["Red: Sharp sight", "Green: Eager guessing", "Blue: Steady sight"]
  expect figures_shown(tab)[4..8]
    == ["Not measured", "0 of 100", "20 of 20", "20 in 20 empty windows"]
}

test "two colors that are too cautious to tell are each given their own reason" with test_tabs {
  set_time_limit(180s)
  said_yes = with_half_the_red_bows([1, 25, 1])
  tab = open_kept(kept_colors("report", said_yes, storm: 936), has_touch: true)
  expect figures_shown(tab)[2] == "10 of 20" and figures_shown(tab)[6] == "0 of 20"
  expect figures_shown(tab)[8..10] == ["1.0 parts in 255", "100 of 100"]
  expect headline_words(tab)
    == "The colors can't be compared "
      + "Red was “Too cautious to tell”, since you told its bows from cloud, "
      + "but didn't see even the strongest reliably enough for a limit. "
      + "Green was “Too cautious to tell”, since you found too few of its bows to measure. {caution}"
}

test "a watcher who found every other red bow is told why there's no limit for red" with test_tabs {
  set_time_limit(180s)
  said_yes = with_half_the_red_bows([1, 4, 4])
  tab = open_kept(kept_colors("report", said_yes, storm: 936), has_touch: true)
  expect figures_shown(tab)[..3] == ["Not measured", "0 of 100", "10 of 20"]
  expect figures_shown(tab)[4] == "4.0 parts in 255" and figures_shown(tab)[8] == "4.0 parts in 255"
  expect tab.texts(css(".summary hgroup"))[0] == "Red: Too cautious to tell {told_apart}"
  expect headline_words(tab)
    == "You lose red first "
      + "You told red bows from cloud, but didn't see even the strongest reliably enough for a limit. "
      + "You reliably saw both other colors at a strength of 16 or less. {caution}"
}

test "a flawless color watch names no color in its report or its line, and an older line stays"
    with test_tabs {
  set_time_limit(180s)
  said_yes = color_answers(936, [1, 1, 1])
  tab = open_kept(kept_colors("looking", said_yes[..119], storm: 936))
  tab.store(
    :local,
    "logbook",
    `{"entries":[{"number":1,"colors":{"headline":{"lost_first":"red"},"red":20,"green":10,"blue":10}}]}`,
  )

  finish_watch(tab, said_yes[119..], kind: :colors)
  expect headline_words(tab)
    == "No color goes clearly first "
      + "Red has the highest limit, but you missed none of the red bows, so no color is named. {caution}"
  expect tab.texts(css("tbody tr")) == [
    "No. 2 No color goes clearly first Red 2.0, green 1.0, blue 1.0 – –",
    "No. 1 You lose red first Red 2.0, green 1.0, blue 1.0 – –",
  ]
}

test "only a color report explains its colors, and only a usual one shows the wide sky"
    with test_tabs {
  set_time_limit(180s)
  (kept, is_usual, about_windows) = each(
    (
      kept_colors("report", with_half_the_red_bows([1, 25, 1]), storm: 936),
      false,
      "Each pixel's difference from the plain sky has been multiplied.",
    ),
    (
      kept_usual("report", [false; 40]),
      true,
      "The same boost finds nothing at all in an empty window.",
    ),
  )

  tab = open_kept(kept, has_touch: true)
  tab.click("How this was measured")
  expect tab.has_text(css("details"), "Each color is measured by itself") == not is_usual
  expect tab.is_visible("What was really there") == is_usual
  introduction = tab.texts(css("section:has(.gallery) > hgroup")).join("")
  expect introduction.starts_with("Your windows {about_windows}")
}
