test "half of the windows are empty, and a round ends after the last" (seed: Int) {
  var round = Round(seed)
  for _ in 0..45 { round.answer(true) }
  expect round.is_over() and round.bow() is none
  expect round.answers.count(answer => answer.outcome == :found) == 20
  expect round.answers.count(answer => answer.outcome == :imagined) == 20
}

test "the same answer to every window leaves the bow at its brightest" (seed: Int, reply: Bool) {
  var round = Round(seed)
  while not round.is_over() { round.answer(reply) }
  expect round.answers.all(answer => answer.strength == 24)
}

test "storms don't share an order, and one window says nothing of the next" {
  decks = List.filled_by(400, seed => Round(seed).deck)
  expect Set.of(decks).size == 400
  for i in 1..window_count {
    expect 160 < decks.count(deck => deck[i] == deck[i - 1]) < 240
  }
}

test "any window may have a bow, and is as likely to as not" {
  decks = List.filled_by(400, seed => Round(seed).deck)
  for i in 0..window_count { expect 160 < decks.count(deck => deck[i]) < 240 }
}
