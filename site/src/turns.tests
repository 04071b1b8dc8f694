fn bows_in(storm: Int, hue: Hue?) -> List<Bool> {
  said_yes = List.filled(if hue is none { 40 } else { 120 }, true)
  round_of(storm, hue, said_yes).answers.map(answer => answer.outcome.has_bow)
}

test "the windows are for red, green and blue in turn, and each color starts at 24" {
  for number, hue in [Hue.red, Hue.green, Hue.blue, Hue.red] {
    expect Kind.colors.hue_at(number) == hue and Kind.usual.hue_at(number) is none
    expect round_of(7, hue, List.filled(number, false)).strength() == 24
  }

  expect [number_of(:red, 0), number_of(:green, 20), number_of(:blue, 39)] == [0, 61, 119]
}

test "each color has 40 windows, half of them empty, in a shuffle of its own" {
  decks = List.filled_by(100, storm => Hue.all.map(hue => bows_in(storm, hue)))
  all_decks = decks.flat_map(three => three)
  expect all_decks.all(deck => deck.size == 40 and deck.count(has_bow => has_bow) == 20)
  expect Set.of(all_decks).size == 300

  // Of 4,000 windows, about half match the next color's.
  for (first, second) in [(0, 1), (1, 2), (0, 2)] {
    is_same =
      List.filled_by(4_000, i => decks[i / 40][first][i % 40] == decks[i / 40][second][i % 40])
    expect 1_850 < is_same.count(it => it) < 2_150
  }
}

test "a usual watch is the storm's own round" (storm: u16, said_yes: [Bool]) {
  given = said_yes[..min(said_yes.size, 40)]
  expect round_of(storm, none, given) == Round.after(storm, given)
}

// The model keeps three rounds, and hands each answer to the next of them.
test "a color watch agrees with three rounds that take turns" (storm: u16, mistakes: [u8]) {
  var model = Hue.all.map(hue => round_of(storm, hue, [])), said_yes = List<Bool>()
  for number in 0..120 {
    says_yes = (model[number % 3].bow() is not none) != mistakes.has(u8(number))
    model[number % 3].answer(says_yes)
    said_yes.push(says_yes)
    expect Hue.all.map(hue => round_of(storm, hue, said_yes)) == model
  }

  expect model.all(finished => finished.is_over())
}
