fn strength_after(outcomes: [Outcome]) -> Int {
  var staircase = Staircase()
  for outcome in outcomes { staircase.record(outcome) }
  staircase.strength()
}

test "one right answer isn't enough, and nor are several of the same kind" {
  expect strength_after([:found]) == 24
  expect strength_after([:found, :found, :found]) == 24
  expect strength_after([:dismissed, :dismissed, :dismissed]) == 24
}

test "a bow found and an empty window dismissed make the bow fainter, in either order" {
  expect strength_after([:found, :dismissed]) == 14
  expect strength_after([:dismissed, :dismissed, :found]) == 14
}

test "each step down needs a run of its own" {
  expect strength_after([:found, :dismissed, :found]) == 14
  expect strength_after([:found, :dismissed, :found, :dismissed]) == 9
}

test "a mistake breaks the run and brightens the bow by one step" {
  mistake = each(Outcome.missed, Outcome.imagined)
  expect strength_after([:found, mistake, :dismissed]) == 24
  expect strength_after([:found, :dismissed, :found, :dismissed, mistake]) == 14
}

test "right answers go down every rung and stay on the last" {
  var staircase = Staircase(), strengths = List<Int>()
  for _ in 0..10 {
    strengths.push(staircase.strength())
    staircase.record(:found)
    staircase.record(:dismissed)
  }

  expect strengths == [24, 14, 9, 6, 4, 3, 2, 1, 1, 1]
}
