// What the report says of a round, of three colors side by side, and of one window. findings.stet
// has what it says of the marks.
import ./comparison { Comparison, most_beside_unmeasured }
import ./round { Answer }
import ./scoring { Assessment }
import ./spectrum { Hue }
import ./staircase { Outcome }

// A verdict, but with "Too cautious to tell" parted into its two causes, which get different words.
type Reading = sharp | steady | eager | unclear | too_few_found | none_reliable

fn reading_of(result: Assessment) -> Reading {
  match result.verdict {
    :sharp => :sharp
    :steady => :steady
    :eager => :eager
    :unclear => :unclear
    :cautious => if result.tally.found_enough() { :none_reliable } else { :too_few_found }
  }
}

// Each of these two follows "you", and `bows` says which ones.
fn found_too_few(bows: Str) -> Text { "found too few {bows} to measure" }

fn saw_none_reliably(bows: Str) -> Text {
  "told {bows} from cloud, but didn't see even the strongest reliably enough for a limit"
}

// What goes under a round's verdict.
pub fn meaning_of(result: Assessment) -> Text {
  was_fooled = result.tally.imagined > 0
  match reading_of(result) {
    :sharp if was_fooled =>
      "You found very faint bows. Empty sky fooled you too, and that cost you some of your score."
    :sharp => "You found very faint bows, and knew an empty sky when you saw one. That's seeing, and not wishing."
    :steady => "You told bows from empty sky far better than guessing would. A darker room may take you further."
    :eager => "You said yes to a third or more of the empty windows, so your yes tells little. Next time, wait until you see the curve."
    :unclear => "Your answers show no strength at which you could reliably tell a bow from cloud. Try a brighter screen, and take your time."
    :too_few_found => {
      fooled = if was_fooled { "fooled you only once" } else { "didn't fool you" }
      "Empty sky {fooled}, but you {found_too_few("bows")}. Next time, say yes to a faint one."
    }
    :none_reliable => "You {saw_none_reliably("bows")}. Try a brighter screen or a darker room."
  }
}

// What goes under a color watch's headline.
pub fn explanation_of(colors: Comparison) -> Text {
  match colors.ruling() {
    :obstacles(hues) => hues.map(hue => why_an_obstacle(hue, colors.of(hue))).join(" ")
    :lost_first(hue) => why_lost_first(hue, colors.of(hue))
    :none_missed(hue) => "{hue.title} has the highest limit, but you missed none of the {hue.name} bows, so no color is named."
    :too_close => {
      var text = "No limit is at least 1.5 times both of the others."
      for hue in Hue.all {
        if colors.of(hue).limit is none {
          text += " {hue.title} wasn't measured, and counts as the strongest bow."
        }
      }

      text
    }
  }
}

fn why_an_obstacle(hue: Hue, result: Assessment) -> Text {
  cause: Text = match reading_of(result) {
    :eager => "said yes to a third or more of its empty windows"
    :unclear => "couldn't reliably tell its bows from cloud"
    :too_few_found => found_too_few("of its bows")
    :none_reliable => saw_none_reliably("its bows")
    :sharp | :steady => panic("a color that was measured is no obstacle")
  }

  "{hue.title} was “{result.verdict.title}”, since you {cause}."
}

fn why_lost_first(hue: Hue, result: Assessment) -> Text {
  bows = "{hue.name} bows"
  saw_others = "reliably saw both other colors at a strength of {most_beside_unmeasured} or less"
  match reading_of(result) {
    :too_few_found => "You {found_too_few(bows)}, but {saw_others}."
    :none_reliable => "You {saw_none_reliably(bows)}. You {saw_others}."
    else => "To see it reliably, you needed {hue.name} at least 1.5 times as strong as either other color."
  }
}

pub table label_of(outcome: Outcome) -> Str {
  :found     => "Found"
  :missed    => "Missed"
  :imagined  => "Imagined"
  :dismissed => "Empty"
}

pub table story_of(outcome: Outcome) -> Str {
  :found     => "You said there was a bow, and there was."
  :missed    => "You said it was only cloud, but there was a bow."
  :imagined  => "You said there was a bow, but it was only cloud."
  :dismissed => "You said it was only cloud, and it was."
}

pub fn facts_of(answer: Answer, changed_pixels: Int) -> Text {
  count = "{changed_pixels.with_commas()} pixels differ from the plain sky"
  if answer.bow() is some(strength) { "{count}, by at most {strength} in 255." } else { "{count}." }
}
