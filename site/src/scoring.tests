import random
import ./helpers { assessment_with, played_round }

// Plays a round as someone who sees three bows in four at `sight`, and who says yes at the rate
// `eagerness` when they see nothing and the ladder is below `guesses_below`. Their curve is
// logistic, unlike the one that's fitted.
pub fn simulated_watch(
  seed: Int,
  sight: F64,
  eagerness: F64,
  guesses_below: F64 = 25.0,
) -> Assessment {
  var rng = random.stream(seed, 1)
  assess(played_round(seed, round => {
    odds = 3.0 * (F64(round.bow() else 0) / sight).powi(4)
    sees = rng.chance(odds / (1.0 + odds))
    sees or (F64(round.strength()) < guesses_below and rng.chance(eagerness))
  }))
}

fn crowd(sight: F64, eagerness: F64) -> List<Assessment> {
  List.filled_by(200, seed => simulated_watch(seed, sight, eagerness))
}

const blind = 1e9

test "someone who is always right reaches the faintest bows" {
  result = flawless_watch(1)
  expect result.tally == Tally { found: 20, missed: 0, imagined: 0, dismissed: 20 }
  expect result.verdict == :sharp and result.score >= 90
}

fn flawless_watch(storm: Int) -> Assessment {
  assess(played_round(storm, round => round.bow() is not none))
}

test "someone who is always right is called sharp, whatever the storm" (storm: Int) {
  expect flawless_watch(storm).verdict == :sharp
}

test "a storm whose first shuffle has long runs of bows still lets sharp sight show" {
  expect flawless_watch(each(228_230, 958_991)).verdict == :sharp
}

test "someone who finds every bow of 4, and none fainter, has a limit of 4" {
  round = played_round(each(0..20), so_far => (so_far.bow() else 0) >= 4)
  limit = assess(round).limit else panic("no limit was found")
  expect 40 <= limit <= 41
}

// Sees every bow of strength `sight` or more, and says yes to every window once the ladder is
// lower.
fn hopeful_watch(storm: Int, sight: Int) -> Assessment {
  assess(played_round(storm, round => round.bow() is not none or round.strength() < sight))
}

test "saying yes to every window at strength 2 isn't seeing bows of 2" {
  result = hopeful_watch(8, 3)
  expect result.limit == 30 and result.verdict == :steady
}

test "a lead of seven over chance is the least that earns a score" {
  expect assessment_with(20, 13).score > 0 and assessment_with(20, 14).score == 0
}

test "the same answer to every window scores nothing" (seed: Int) {
  expect simulated_watch(seed, blind, 1.0) == Assessment {
    tally: Tally { found: 20, missed: 0, imagined: 20, dismissed: 0 },
    limit: none,
    score: 0,
    verdict: :eager,
  }

  expect simulated_watch(seed, blind, 0.0) == Assessment {
    tally: Tally { found: 0, missed: 20, imagined: 0, dismissed: 20 },
    limit: none,
    score: 0,
    verdict: :cautious,
  }
}

test "the limit is close to a simulated watcher's real one" {
  sight = each(2.0, 4.0, 8.0, 14.0)
  ratios = crowd(sight, 0.05).filter_map(result => result.limit).map(l => F64(l) / 10.0 / sight)

  // The rung above 2 is 3, which is exactly the limit of someone who found only one bow of 2.
  expect ratios.count(ratio => 0.66 < ratio <= 1.5) >= 180
  expect 0.85 < ratios.sorted()[ratios.size / 2] < 1.15
}

test "guessing only once the bows are too faint to see doesn't make the limit fainter" {
  (sight, eagerness) = (each(2.0, 4.0, 8.0, 14.0), each(0.5, 0.8, 1.0))
  results =
    List.filled_by(200, seed => simulated_watch(seed, sight, eagerness, guesses_below: sight))
  ratios = results.filter_map(result => result.limit).map(l => F64(l) / 10.0 / sight)
  expect ratios.count(ratio => 0.66 < ratio <= 1.5) >= 140
  expect 0.85 < ratios.sorted()[ratios.size / 2] < 1.15
}

test "guessing blindly doesn't score well, at any rate of saying yes" {
  results = crowd(blind, each(0.1, 0.3, 0.5, 0.7, 0.9))
  expect results.all(result => result.score < good_score)
  expect results.count(result => result.score == 0) >= 190
}

test "the same eyes are called sharp when careful, and eager when not" {
  expect crowd(2.5, 0.02).count(result => result.verdict == :sharp) >= 180
  expect crowd(2.5, 0.6).count(result => result.verdict == :eager) >= 180
  expect crowd(10.0, 0.02).count(result => result.verdict == :steady) >= 180
}

test "a score follows the limit, less 6% for each imagined bow" {
  expect [score_of(240, 0), score_of(49, 0), score_of(10, 0)] == [20, 60, 100]
  expect [score_of(10, 1), score_of(49, 2), score_of(10, 17)] == [94, 52, 0]
}

test "worse sight or another imagined bow never scores more, and sharp means a limit under 5" {
  for limit in 10..240 {
    for imagined in 0..20 {
      score = score_of(limit, imagined)
      expect score_of(limit + 1, imagined) <= score and score_of(limit, imagined + 1) <= score
      expect score < 60 or limit < 50
    }
  }
}

test "each verdict starts where it says" {
  fair = Tally { found: 15, missed: 5, imagined: 6, dismissed: 14 }
  expect verdict_of(fair, 40, 60) == :sharp and verdict_of(fair, 40, 59) == :steady
  expect verdict_of(Tally { ..fair, imagined: 7, dismissed: 13 }, 40, 30) == :eager

  lost = Tally { found: 5, missed: 15, imagined: 2, dismissed: 18 }
  expect verdict_of(lost, none, 0) == :unclear
  expect verdict_of(Tally { ..lost, imagined: 1, dismissed: 19 }, none, 0) == :cautious
}
