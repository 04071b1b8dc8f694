test "a watch is taken in order, and only its fortieth answer finishes it" {
  var progress = Progress(7)
  for bow in Bow.all {
    for _ in 0..3 { progress.go_on() }
    expect progress.phase == :following(bow) and not progress.answer(true)
    progress.move_mark(if bow == :inner { 80 } else { 60 })
  }

  for _ in 0..3 { progress.go_on() }
  progress.go_back()
  progress.move_mark(5)
  for number in 1..=45 { expect progress.answer(false) == (number == 40) }
  expect progress.phase == :report and progress.said_yes == List.filled(40, false)
  expect progress.marks().values() == [80, 60]
}
