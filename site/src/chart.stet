// A chart of how the bow's strength went, window by window, and of each answer.
import ./round { Answer, window_count }
import ./scoring { Limit }
import ./staircase { Outcome, brightest }
import ./wording

const left = 40.0
const right = 590.0
const top = 14.0
const bottom = 194.0

fn x_of(number: Int) -> F64 {
  (left + (right - left) * F64(number) / F64(window_count - 1)).round_to(1)
}

// Equal ratios of strength are equally far apart.
fn y_of(strength: F64) -> F64 {
  (bottom - (bottom - top) * strength.ln() / F64(brightest).ln()).round_to(1)
}

fn path_through(answers: [Answer]) -> Text {
  List.filled_by(answers.size, i => "{x_of(i)},{y_of(F64(answers[i].strength))}").join(" ")
}

pub view Chart(answers: [Answer], limit: Limit?) {
  <figure class="chart">
    <figcaption>"The bow's strength, from the first window to the last"</figcaption>
    <svg viewBox="0 0 600 208" role="img" aria-label="A chart of the windows that are listed below">
      for strength in staircase.strengths() {
        y = y_of(F64(strength))
        <line class="rung" x1={left - 10.0} x2="600" y1={y} y2={y}/>
        <text x={left - 18.0} y={y}>"{strength}"</text>
      }
      if limit is some(tenths) {
        y = y_of(F64(tenths) / 10.0)
        <line class="limit" x1={left - 10.0} x2="600" y1={y} y2={y}/>
      }
      <polyline points={path_through(answers)}/>
      for i, answer in answers key i {
        <circle
          class="is-{answer.outcome.name}"
          cx={x_of(i)}
          cy={y_of(F64(answer.strength))}
          r="4.5"
        />
      }
    </svg>
    <ul class="legend">
      for outcome in Outcome.all {
        <li><span class="dot is-{outcome.name}"></span>{wording.label_of(outcome)}</li>
      }
      if limit is not none { <li><span class="dash"></span>"Your limit"</li> }
    </ul>
  </figure>
}
