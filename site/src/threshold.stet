// Fits a psychometric curve to a round's answers. This only proposes a threshold, and scoring.stet
// decides whether the answers bear it out.
import ./round { Answer }

// Anyone blinks, or presses the wrong key, now and then.
const lapse_rate = 0.03

// Three bows in four are seen at the threshold. `steepness` is how suddenly sight fails below it.
data Curve { threshold: F64, steepness: F64 }

// The thresholds that are tried run from 1 to 40, each 4% above the one before.
const candidates: List<Curve> = [2.0, 3.5, 6.0, 10.0].flat_map(steepness => {
  List.filled_by(95, i => Curve { threshold: (1.04).powi(i), steepness })
})

fn Curve.chance_of_seeing(self, strength: F64) -> F64 {
  1.0 - (0.25).pow((strength / @threshold).pow(@steepness))
}

// The strength at which three bows in four are really seen. Each candidate is weighted by how well
// it explains the answers.
pub fn fit(answers: [Answer]) -> F64 {
  guessing = guess_rate(answers)
  var total_weight = 0.0, weighted_logs = 0.0
  for curve in candidates {
    weight = likelihood(answers, curve, guessing)
    total_weight += weight
    weighted_logs += weight * curve.threshold.ln()
  }

  (weighted_logs / total_weight).exp()
}

// The empty windows show how often someone says yes when there's nothing to see. Half a yes is
// added, since a few empty windows can't show that they never do.
fn guess_rate(answers: [Answer]) -> F64 {
  imagined = answers.count(answer => answer.outcome == :imagined)
  empty = answers.count(answer => not answer.outcome.has_bow)
  (F64(imagined) + 0.5) / (F64(empty) + 1.0)
}

fn likelihood(answers: [Answer], curve: Curve, guessing: F64) -> F64 {
  var product = 1.0
  for answer in answers {
    strength = answer.bow() else continue
    seeing = curve.chance_of_seeing(F64(strength))
    yes = (1.0 - lapse_rate) * (seeing + (1.0 - seeing) * guessing)
    product *= if answer.outcome.said_yes { yes } else { 1.0 - yes }
  }

  product
}

test "the same finds count for less from someone who also says yes to empty windows" {
  bows = List.filled(10, Answer { outcome: :found, strength: 9 })
    + List.filled(5, Answer { outcome: :found, strength: 4 })
    + List.filled(5, Answer { outcome: :missed, strength: 4 })
  dismissed = List.filled(10, Answer { outcome: :dismissed, strength: 4 })
  imagined = List.filled(10, Answer { outcome: :imagined, strength: 4 })
  expect fit(bows + imagined + dismissed) > 1.2 * fit(bows + dismissed + dismissed)
}
