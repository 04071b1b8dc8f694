// Returns true if this answer finished the watch.
fn answer_for_good(edit progress: Progress, says_yes: Bool) -> Bool {
  progress.answer(says_yes)
  progress.let_stand()
}

test "a watch is taken in order, and only its fortieth answer finishes it" {
  var progress = Progress(7)
  for bow in Bow.all {
    for _ in 0..3 { progress.go_on() }
    expect progress.phase == :following(bow) and not answer_for_good(edit progress, true)
    progress.move_mark(if bow == :inner { 80 } else { 60 })
  }

  for _ in 0..3 { progress.go_on() }
  progress.go_back()
  progress.move_mark(5)
  for number in 1..=45 {
    expect answer_for_good(edit progress, false) == (number == 40)
  }

  expect progress.phase == :report and progress.said_yes == List.filled(40, false)
  expect progress.marks().values() == [80, 60]
}

test "a color watch goes straight to its briefing, and only its 120th answer finishes it" {
  var progress = Progress(7)
  progress.choose_colors()
  progress.move_mark(80)
  expect progress.phase == :briefing
    and progress.to_keep() is none
    and not answer_for_good(edit progress, true)
  progress.go_back()
  expect progress == Progress(7)

  progress.choose_colors()
  progress.go_on()
  progress.go_back()
  expect progress.phase == :looking and progress.to_keep() is not none
  for number in 1..=125 {
    expect answer_for_good(edit progress, false) == (number == 120)
  }

  expect progress.phase == :report and progress.said_yes == List.filled(120, false)
}

// Every watch of storm 7 that steps can reach, if each mark is at 80° and each answer is a yes.
fn reachable() -> Set<Progress> {
  var reached = Set<Progress>(), waiting: List<Progress> = [Progress(7)]
  while waiting.pop() is some(progress) {
    if reached.has(progress) { continue }
    reached.add(progress)
    var next = List.filled(7, progress)
    next[0].go_on()
    next[1].go_back()
    next[2].move_mark(80)
    next[3].answer(true)
    next[4].choose_colors()
    _ = next[5].let_stand()
    next[6].take_back()
    waiting.append(next)
  }

  reached
}

const phases: List<Text> = [
  `"welcome"`,
  `{"following":"inner"}`,
  `{"following":"outer"}`,
  `"briefing"`,
  `"looking"`,
  `"report"`,
]

test "what was kept is taken up exactly if a real watch could have left it" {
  real = reachable().keys().filter_map(progress => progress.to_keep())
  (kind, offer, count_of_real) =
    each(("usual", false, 46), ("usual", true, 40), ("colors", false, 121), ("colors", true, 120))
  ending = `"kind":"` + kind + `","can_take_back":` + "{offer}"
  var taken_up = 0
  for phase in phases {
    for marks in ["", `"inner_mark":80,`, `"outer_mark":80,`, `"inner_mark":80,"outer_mark":80,`] {
      for count in 0..=122 {
        answers = json.encode(List.filled(count, true))
        text = "\{\"storm\":7,\"phase\":{phase},{marks}\"said_yes\":{answers},{ending}}"
        is_taken_up = Progress.from_kept(text) is not none
        expect (text, is_taken_up) == (text, real.has(text))
        if is_taken_up { taken_up += 1 }

        // Older pages left the offer out, and the oldest the kind too.
        older = text.replace(`,"can_take_back":false`, "")
        expect Progress.from_kept(older) == Progress.from_kept(text)
        expect Progress.from_kept(older.replace(`,"kind":"usual"`, "")) == Progress.from_kept(text)
      }
    }
  }

  expect taken_up == count_of_real and real.size == 46 + 40 + 121 + 120
}

test "what was kept isn't taken up if it's cut short, or has a number that's out of range" {
  text = `{"storm":7,"phase":"looking","inner_mark":80,"outer_mark":60,"said_yes":[true,false]}`
  expect Progress.from_kept(text)?.said_yes == [true, false]
  for size in 0..text.size { expect Progress.from_kept(text[..size]) is none }
  for (good, bad) in [("7", "-1"), ("7", "1000000"), ("80", "149"), ("60", "-1"), ("60", "6.5")] {
    expect Progress.from_kept(text.replace(good, bad)) is none
  }
}
