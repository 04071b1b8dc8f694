// How the two kinds of watch differ.
//
// A usual watch has you mark two bows in the wide sky, and is then one round of windows. Its bows
// are whole rainbows, and its result is that round's assessment.
//
// A color watch starts at its briefing. It has a round for each of red, green and blue, which take
// turns, and its result compares the three.
import ./comparison { Comparison }
import ./round
import ./scoring { Assessment }
import ./spectrum { Hue }
import ./staircase { Strength }
import ./turns

// `has_marks`: the watch follows the wide sky's bows, and its report shows where they ended.
// `always_pauses`: it waits for every answer to stand, since its next window is of the same round.
// `example`: how strong the bows in its briefing are.
pub table Kind | window_count: Size     | has_marks: Bool | always_pauses: Bool | example: Strength {
  usual        | round.window_count     | true            | true                | 14
  colors       | 3 * round.window_count | false           | false               | 24
}

// The hue of each round's bows, in the order of their turns. A whole rainbow has no one hue.
pub fn Kind.hues(self) -> List<Hue?> {
  match self {
    :usual => [none]
    :colors => [:red, :green, :blue]
  }
}

// The color of a watch's window. Windows are numbered from 0.
pub fn Kind.hue_at(self, number: Size) -> Hue? {
  claim (result is none) == (self == :usual)
  claim if result is some(hue) { hue.channel == number % 3 }

  hues = @hues()
  hues[number % hues.size]
}

// What a finished watch has found. The report shows it, and the logbook keeps a line of it.
pub type Result = usual(Assessment) | colors(Comparison)

pub fn Kind.result(self, storm: Size, said_yes: [Bool]) -> Result {
  require said_yes.size == @window_count

  match self {
    :usual => :usual(scoring.assess(turns.round_of(storm, none, said_yes)))
    :colors => :colors(comparison.compare(storm, said_yes))
  }
}
