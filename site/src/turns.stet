// Which windows of a watch belong to each of its rounds. A round goes by the hue of its bows, as
// `Kind.hues` gives it.
import ./kinds { Kind }
import ./round { Round }
import ./spectrum { Hue }

// The number in the whole watch of a round's window.
pub fn number_of(hue: Hue?, turn: Size) -> Int {
  claim if hue is some(only) {
    result % 3 == only.channel and result / 3 == turn
  } else {
    result == turn
  }

  if hue is some(only) { 3 * turn + only.channel } else { turn }
}

// One of a watch's rounds, given every answer so far.
pub fn round_of(storm: Size, hue: Hue?, said_yes: [Bool]) -> Round {
  require said_yes.size <= if hue is none { 40 } else { 120 }

  // The round has the answers to its own windows, all of them and in order.
  claim number_of(hue, result.answers.size) >= said_yes.size
  claim every turn, answer in result.answers {
    said_yes.get(number_of(hue, turn)) == answer.outcome.said_yes
  }

  only = hue else return Round.after(storm, said_yes)
  Round.after(3 * storm + only.channel, answers_to(only, said_yes))
}

fn answers_to(hue: Hue, said_yes: [Bool]) -> List<Bool> {
  List.filled_by((said_yes.size + 2 - hue.channel) / 3, turn => said_yes[number_of(hue, turn)])
}

// Whatever is said to the other colors, a color's round is the same. Its strengths, its limit and
// its score all come from that alone.
pub proof fn colors_are_apart(storm: Size, hue: Hue, said_yes: [Bool], other: [Bool]) {
  require said_yes.size == other.size <= 120
  require every number in 0..said_yes.size {
    Kind.colors.hue_at(number) != hue or said_yes[number] == other[number]
  }

  claim round_of(storm, hue, said_yes) == round_of(storm, hue, other)
}

// An answer goes to the waiting window's round, and is judged by whether that window had a bow.
pub proof fn judged_by_its_window(storm: Size, kind: Kind, said_yes: [Bool], later: [Bool]) {
  require later.size == said_yes.size + 1 <= kind.window_count

  spec hue = kind.hue_at(said_yes.size)
  spec waiting = round_of(storm, hue, said_yes)
  claim round_of(storm, hue, later).answers.size == waiting.answers.size + 1
  claim round_of(storm, hue, later).answers.last()?.outcome.has_bow == (waiting.bow() is not none)
}
