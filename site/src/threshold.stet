// Fits a psychometric curve to a round's answers. This only proposes a threshold, and scoring.stet
// decides whether the answers bear it out.
import ./round { Answer }
import ./staircase { Strength }

// Anyone blinks, or presses the wrong key, now and then.
const lapse_rate = 0.03

// Three bows in four are seen at the threshold. `steepness` is how suddenly sight fails below it.
data Curve { threshold: F64, steepness: F64 }

// The thresholds that are tried run from 1 to 40, each 4% above the one before.
const candidates: List<Curve> = [2.0, 3.5, 6.0, 10.0].flat_map(steepness => {
  List.filled_by(95, i => Curve { threshold: (1.04).powi(i), steepness })
})

fn Curve.chance_of_seeing(self, strength: F64) -> F64 {
  1.0 - (0.25).pow((strength / @threshold).pow(@steepness))
}

// The strength at which three bows in four are really seen. Each candidate is weighted by how well
// it explains the answers.
pub fn fit(answers: [Answer]) -> F64 {
  guess_rates = answers.map(answer => guess_rate(answers, answer.strength))
  var total_weight = 0.0, weighted_logs = 0.0
  for curve in candidates {
    weight = likelihood(answers, curve, guess_rates)
    total_weight += weight
    weighted_logs += weight * curve.threshold.ln()
  }

  (weighted_logs / total_weight).exp()
}

// The empty windows show how often someone says yes when there's nothing to see. People guess more
// once they know that a bow would be faint, so those at `strength` or fainter count the most.
fn guess_rate(answers: [Answer], strength: Strength) -> F64 {
  faint = answers.filter(answer => answer.strength <= strength)
  share_imagined(faint, expected: share_imagined(answers, expected: 0.5))
}

// A few empty windows can't show that someone never guesses, so one more is added, which gets the
// `expected` share of a yes.
fn share_imagined(answers: [Answer], expected: F64) -> F64 {
  imagined = answers.count(answer => answer.outcome == :imagined)
  empty = answers.count(answer => not answer.outcome.has_bow)
  (F64(imagined) + expected) / (F64(empty) + 1.0)
}

fn likelihood(answers: [Answer], curve: Curve, guess_rates: [F64]) -> F64 {
  var product = 1.0
  for i, answer in answers {
    strength = answer.bow() else continue
    seeing = curve.chance_of_seeing(F64(strength))
    yes = (1.0 - lapse_rate) * (seeing + (1.0 - seeing) * guess_rates[i])
    product *= if answer.outcome.said_yes { yes } else { 1.0 - yes }
  }

  product
}

test "the same finds count for less from someone who also says yes to empty windows" {
  bows = List.filled(10, Answer { outcome: :found, strength: 9 })
    + List.filled(5, Answer { outcome: :found, strength: 4 })
    + List.filled(5, Answer { outcome: :missed, strength: 4 })
  dismissed = List.filled(10, Answer { outcome: :dismissed, strength: 4 })
  imagined = List.filled(10, Answer { outcome: :imagined, strength: 4 })
  expect fit(bows + imagined + dismissed) > 1.2 * fit(bows + dismissed + dismissed)
}

test "empty windows that were easy to dismiss don't vouch for finds among the faint ones" {
  bows = List.filled(12, Answer { outcome: :found, strength: 9 })
    + List.filled(6, Answer { outcome: :found, strength: 4 })
    + List.filled(2, Answer { outcome: :missed, strength: 4 })
  imagined = List.filled(5, Answer { outcome: :imagined, strength: 4 })
  easy = List.filled(15, Answer { outcome: :dismissed, strength: 9 })
  hard = List.filled(15, Answer { outcome: :dismissed, strength: 4 })
  expect fit(bows + imagined + easy) > 1.2 * fit(bows + imagined + hard)
}
