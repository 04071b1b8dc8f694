// Turns a finished round into a limit of sight, a score and a verdict.
import ./round { Answer, Round, bow_count, half_were_bows }
import ./staircase { Outcome, brightest }
import ./threshold

pub const good_score = 60

// Guessing finds as many bows as it imagines, give or take three. A lead of over twice that is
// needed before any of it counts as seeing.
const lead_over_chance = 7

// Someone who says yes to a third of the empty windows is guessing eagerly.
const eager_count = 7

// Each imagined bow takes this percentage off the score.
pub const penalty_percent = 6

// A strength in tenths, so that 35 is between a bow of strength 3 and one of strength 4.
pub type Limit = Int where 10 <= it <= 10 * brightest
pub type Score = Int where 0 <= it <= 100

pub fn limit_text(limit: Limit) -> Text { "{limit / 10}.{limit % 10}" }

pub table Verdict | title: Str {
  sharp           | "Sharp sight"
  steady          | "Steady sight"
  eager           | "Eager guessing"
  cautious        | "Too cautious to tell"
  unclear         | "Lost in the cloud"
}

pub data Tally { found: Size, missed: Size, imagined: Size, dismissed: Size }

// Whether enough bows were found to measure. A limit also takes a strength that was seen reliably.
pub fn Tally.found_enough(self) -> Bool { @found - @imagined >= lead_over_chance }

// `limit` is the faintest bow that was reliably seen, or none if the answers show no such bow.
pub data Assessment { tally: Tally, limit: Limit?, score: Score, verdict: Verdict }

pub fn assess(round: Round) -> Assessment {
  require round.is_over()
  spec answers = round.answers
  spec found = answers.count(answer => answer.outcome == :found)
  spec imagined = answers.count(answer => answer.outcome == :imagined)
  claim result.tally.found == found and result.tally.imagined == imagined
  claim result.tally.missed == answers.count(answer => answer.outcome == :missed)

  // Saying yes to everything earns nothing, and is called what it is. Nor does always saying no.
  claim if answers.all(answer => answer.outcome.said_yes) {
    result.score == 0 and result.limit is none and result.verdict == :eager
  }

  claim if answers.all(answer => not answer.outcome.said_yes) { result.score == 0 }

  // Nobody who says yes to a third of the empty windows does well, however many bows they find.
  claim if 3 * imagined >= bow_count { result.score < 60 and result.verdict != :sharp }
  claim if found - imagined < 7 { result.score == 0 and result.limit is none }

  // Each verdict fits the answers.
  claim match result.verdict {
    :sharp | :steady => result.limit is not none and 3 * imagined < bow_count
    :eager => 3 * imagined >= bow_count
    :cautious => result.limit is none and imagined <= 1
    :unclear => result.limit is none and imagined > 1
  }

  claim (result.verdict == :sharp) == (result.score >= 60)
  claim if result.limit is none { result.score == 0 }

  // Whoever says yes to a third of the empty windows, and to most windows, is told so.
  claim if 3 * imagined >= bow_count and found + imagined > bow_count { result.verdict == :eager }

  // One lucky yes can't set the limit.
  claim if result.limit is some(limit) {
    answers.count(answer => answer.outcome == :found and 10 * answer.strength <= limit) >= 2
  }

  // Nor can saying yes to every window that faint.
  claim if result.limit is some(limit) { beats_guessing(answers, limit) }

  proof half_were_bows(round)
  proof tally_adds_up(round.answers)
  tally = tally_of(round.answers)
  limit = if tally.found_enough() { limit_of(round.answers) } else { none }

  score = if limit is some(faintest) { score_of(faintest, tally.imagined) } else { 0 }
  Assessment { tally, limit, score, verdict: verdict_of(tally, limit, score) }
}

// Among the windows as faint as `limit`, a bow got a yes more often than an empty window did. So at
// least one of them got a no.
spec fn beats_guessing(answers: [Answer], limit: Limit) -> Bool {
  faint = answers.filter(answer => 10 * answer.strength <= limit)
  found = faint.count(answer => answer.outcome == :found)
  imagined = faint.count(answer => answer.outcome == :imagined)
  bows = found + faint.count(answer => answer.outcome == :missed)
  empties = imagined + faint.count(answer => answer.outcome == :dismissed)
  found * empties > imagined * bows
}

fn tally_of(answers: [Answer]) -> Tally {
  Tally {
    found: answers.count(answer => answer.outcome == :found),
    missed: answers.count(answer => answer.outcome == :missed),
    imagined: answers.count(answer => answer.outcome == :imagined),
    dismissed: answers.count(answer => answer.outcome == :dismissed),
  }
}

proof fn tally_adds_up(answers: [Answer]) {
  spec tally = tally_of(answers)
  claim tally.found + tally.missed == answers.count(answer => answer.outcome.has_bow)
  claim tally.found + tally.missed + tally.imagined + tally.dismissed == answers.size

  if answers.size > 0 { tally_adds_up(answers[..answers.size - 1]) }
}

// The fitted threshold, raised if need be until the windows that faint bear it out.
fn limit_of(answers: [Answer]) -> Limit? {
  claim if result is some(limit) {
    answers.count(answer => answer.outcome == :found and 10 * answer.strength <= limit) >= 2
      and beats_guessing(answers, limit)
  }

  fitted = (10.0 * threshold.fit(answers)).round().to_int_clamped(10, 1000)
  for limit in fitted..=10 * brightest {
    faint = tally_of(answers.filter(answer => 10 * answer.strength <= limit))
    if faint.found >= 2 and faint.favors_bows() { return limit }
  }

  none
}

// Whether the odds of a yes were higher with a bow than without.
fn Tally.favors_bows(self) -> Bool { @found * @dismissed > @imagined * @missed }

// The brightest bow is worth 20 points and the faintest 100. Each halving between adds the same.
fn score_of(limit: Limit, imagined: Size) -> Score {
  depth = (F64(10 * brightest) / F64(limit)).ln() / F64(brightest).ln()
  points = (20.0 + 80.0 * depth).round().to_int_clamped(20, 100)
  points * max(100 - penalty_percent * imagined, 0) / 100
}

fn verdict_of(tally: Tally, limit: Limit?, score: Score) -> Verdict {
  if tally.imagined >= eager_count and tally.imagined > tally.missed { return :eager }
  if limit is not none {
    return if score >= good_score { :sharp } else { :steady }
  }

  if tally.imagined <= 1 { :cautious } else { :unclear }
}
