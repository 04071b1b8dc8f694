import ./helpers { assessment_with }
import ./scoring { Tally, Verdict }

// These are for a watcher who imagined no bows, unless the verdict needs some.
pub table expected_words(verdict: Verdict) -> Str {
  :sharp    => "Sharp sight You found very faint bows, and knew an empty sky when you saw one. That's seeing, and not wishing."
  :steady   => "Steady sight You told bows from empty sky far better than guessing would. A darker room may take you further."
  :eager    => "Eager guessing You said yes to a third or more of the empty windows, so your yes tells little. Next time, wait until you see the curve."
  :cautious => "Too cautious to tell Empty sky didn't fool you, but you found too few bows to measure. Next time, say yes to a faint one."
  :unclear  => "Lost in the cloud Your answers show no strength at which you could reliably tell a bow from cloud. Try a brighter screen, and take your time."
}

// What has to be so for the report to say each sentence. Other advice is always allowed.
fn is_true_of(result: Assessment, sentence: Str) -> Bool {
  (found, imagined) = (result.tally.found, result.tally.imagined)
  is_very_faint = result.limit is some(limit) and limit < 50
  match sentence {
    "You found very faint bows, and knew an empty sky when you saw one" =>
      is_very_faint and imagined == 0
    "That's seeing, and not wishing" => result.limit is not none and imagined == 0
    "You found very faint bows" => is_very_faint
    "Empty sky fooled you too, and that cost you some of your score" => imagined > 0
    "Empty sky fooled you only once, but you found too few bows to measure" =>
      found - imagined < 7 and imagined == 1
    "You told bows from empty sky far better than guessing would" => found - imagined >= 7
    "You said yes to a third or more of the empty windows, so your yes tells little" =>
      3 * imagined >= 20
    "Empty sky didn't fool you, but you found too few bows to measure" =>
      found - imagined < 7 and imagined == 0
    "Your answers show no strength at which you could reliably tell a bow from cloud" =>
      result.limit is none
    "You told bows from cloud, but didn't see even the strongest reliably enough for a limit" =>
      found - imagined >= 7 and result.limit is none
    "Next time, say yes to a faint one" => found - imagined < 7
    else =>
      ["Next time, ", "Try a ", "A darker room may "].any(start => sentence.starts_with(start))
  }
}

test "each verdict has its own explanation" {
  for given in Verdict.all {
    found = if given is :sharp | :steady { 20 } else { 0 }
    tally = Tally { found, missed: 20 - found, imagined: 0, dismissed: 20 }
    result = Assessment { tally, limit: none, score: 0, verdict: given }
    expect "{given.title} {meaning_of(result)}" == expected_words(given)
  }
}

test "every sentence of an explanation is true, whatever was found and imagined" {
  var verdicts = Set<Verdict>(), untrue = Set<Text>()
  for found in 0..=20 {
    for imagined in 0..=20 {
      result = assessment_with(found, imagined)
      verdicts.add(result.verdict)
      for sentence in meaning_of(result).split('.') {
        if not sentence.is_blank() and not is_true_of(result, sentence.trim()) {
          untrue.add(sentence.trim())
        }
      }
    }
  }

  expect untrue == Set()
  expect verdicts.size == Verdict.all.size
}

test "a headline says that too few of a color's bows were found only if that's so" {
  others = [assessment_with(20, 0), assessment_with(20, 20), assessment_with(0, 0)]
  var untrue = Set<Text>(), is_tried = false
  for found in 0..=20 {
    for imagined in 0..=20 {
      if found - imagined < 7 { continue }
      red = assessment_with(found, imagined)
      if red.verdict == :cautious { is_tried = true }
      for green in others {
        for sentence in explanation_of(Comparison { red, green, blue: others[0] }).split('.') {
          if sentence.lower_ascii().contains("red ") and sentence.contains("too few") {
            untrue.add(sentence.trim())
          }
        }
      }
    }
  }

  expect untrue == Set() and is_tried
}
