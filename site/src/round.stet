// A round is a shuffled deck of windows, half of them empty, and the answers given so far.
import random
import ./staircase { Outcome, Staircase, Strength, brightest }

pub const bow_count = 20
pub const window_count = 2 * bow_count

// An empty window has a strength too, which is the one that its bow would have had.
pub data Answer { outcome: Outcome, strength: Strength }

pub type Round { deck: List<Bool>, staircase: Staircase, pub readonly answers: List<Answer> }
  // Half of the windows have a bow, and each answer is judged by the window that it was about.
  claim @deck.size == window_count and @deck.count(has_bow => has_bow) == bow_count
  claim @answers.size <= window_count
  claim every i, answer in @answers { answer.outcome.has_bow == @deck[i] }
  // The bow grows fainter only after two right answers in a row.
  claim every i in 1..@answers.size {
    if @answers[i].strength < @answers[i - 1].strength { ends_in_two_right(@answers[..i]) }
  }
  claim if @answers.last() is some(last) and @staircase.strength() < last.strength {
    ends_in_two_right(@answers)
  }
  claim if @staircase.run is some(outcome) { @answers.last()?.outcome == outcome }
  // Nobody sees a fainter bow until they've said both yes and no.
  claim @staircase.strength() == brightest
    or (@answers.any(a => a.outcome == :found) and @answers.any(a => a.outcome == :dismissed))
  // The strength, which the page shows, follows from the answers so far.
  claim @staircase == staircase_after(@answers)

spec fn staircase_after(answers: [Answer]) -> Staircase {
  last = answers.last() else return Staircase()
  var staircase = staircase_after(answers[..answers.size - 1])
  staircase.record(last.outcome)
  staircase
}

spec fn ends_in_two_right(answers: [Answer]) -> Bool {
  answers.size >= 2
    and answers[answers.size - 1].outcome.is_right()
    and answers[answers.size - 2].outcome.is_right()
}

pub fn Round.new(seed: Int) -> Round {
  claim result.answers.is_empty()

  var deck = List.filled(bow_count, true) + List.filled(bow_count, false)
  var rng = random.new(seed)
  rng.shuffle(edit deck)
  while count_changes(deck) < fewest_changes { rng.shuffle(edit deck) }
  Round { deck, staircase: Staircase(), answers: [] }
}

// The round that has been given these answers.
pub fn Round.after(seed: Int, said_yes: [Bool]) -> Round {
  require said_yes.size <= window_count

  // No window is skipped or answered twice.
  claim result.deck == Round(seed).deck and result.answers.size == said_yes.size
  claim every i, answer in result.answers { answer.outcome.said_yes == said_yes[i] }

  last = said_yes.last() else return Round(seed)
  var round = Round.after(seed, said_yes[..said_yes.size - 1])
  round.answer(last)
  round
}

// Each step down takes a change from a bow to an empty window, or back. With fewer than this, which
// is about one shuffle in 350, even someone who is always right may meet no faint bows.
const fewest_changes = 12

fn count_changes(deck: [Bool]) -> Int {
  List.filled_by(window_count - 1, i => deck[i] != deck[i + 1]).count(differs => differs)
}

pub fn Round.is_over(self) -> Bool { @answers.size == window_count }

// By the end, half of the answers were about a bow.
pub proof fn half_were_bows(round: Round) {
  require round.is_over()
  claim round.answers.count(answer => answer.outcome.has_bow) == bow_count
}

// The strength of the next bow to be shown.
pub fn Round.strength(self) -> Strength {
  claim result == staircase_after(@answers).strength()

  @staircase.strength()
}

// The strength of the bow in the window that's waiting for an answer, or none if it has no bow.
pub fn Round.bow(self) -> Strength? {
  claim (result is not none) == (@answers.size < window_count and @deck[@answers.size])
  claim if result is some(strength) { strength == @strength() }

  if not @is_over() and @deck[@answers.size] { @strength() } else { none }
}

// The strength of the bow that was in this window, or none if it was empty.
pub fn Answer.bow(self) -> Strength? {
  claim (result is not none) == (@outcome == :found or @outcome == :missed)
  claim if result is some(strength) { strength == @strength }

  if @outcome.has_bow { @strength } else { none }
}

// An answer that comes after the last window is ignored.
pub fn Round.answer(edit self, said_yes: Bool) {
  claim if old @is_over() {
    identical(self, old self)
  } else {
    @answers.size == old @answers.size + 1
      and @answers[..@answers.size - 1] == old @answers
      and @answers[@answers.size - 1].bow() == old @bow()
      and @answers[@answers.size - 1].strength == old @strength()
      and @answers[@answers.size - 1].outcome.said_yes == said_yes
  }

  claim @deck == old @deck

  if @is_over() { return }
  outcome = Outcome.of(@deck[@answers.size], said_yes)
  @answers.push(Answer { outcome, strength: @staircase.strength() })
  @staircase.record(outcome)
}
