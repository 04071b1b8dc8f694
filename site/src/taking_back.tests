// Taking back an answer, and the pauses that leave time for it.
import test_tabs { BrowserTab, css, wait }
import ./helpers {
  at_first_window, at_last_window, color_answers, earlier_logbook, expect_drawn, expect_no_hint,
  finish_watch, kept_colors, kept_usual, logged, open_kept, played_round, press_answer, reply,
  said_in, storm_of, wait_almost, wait_out, wait_the_rest,
}
import ./kinds { Kind }
import ./porthole { Porthole }
import ./round { Round }
import ./turns

with test_tabs

const ten_answers: List<Bool> = [true, false, false, true, true, false, true, false, true, true]

// Gives a color watch of storm 7 the first `count` of those, and doesn't wait after the last.
fn just_after(count: Int) -> BrowserTab {
  tab = open_kept(kept_colors("looking", []))
  for says_yes in ten_answers[..count - 1] { reply(tab, says_yes, kind: :colors) }
  press_answer(tab, ten_answers[count - 1])
  tab
}

// Expects the next window to be waiting, with just the first `count` of those answers behind it.
fn expect_answered(tab: BrowserTab, count: Int, is_on_offer: Bool = false) {
  waiting = turns.round_of(7, Kind.colors.hue_at(count), ten_answers[..count])
  expect_no_hint(
    tab,
    7,
    ten_answers[..count],
    waiting.strength(),
    kind: :colors,
    is_on_offer: is_on_offer,
  )
}

// Gives `replies` to a watch of storm 7. At each of the windows in `slips`, it first gives the
// other answer and takes it back.
fn play_with_slips(tab: BrowserTab, kind: Kind, replies: [Bool], slips: [Int]) {
  for number, says_yes in replies {
    if slips.has(number + 1) {
      press_answer(tab, not says_yes)
      wait(900ms)
      tab.click("Take back")
      expect tab.count(css(".shut")) == 1
      wait_out(:settling)

      color = kind.hue_at(number)
      waiting = turns.round_of(7, color, replies[..number])
      expect_drawn(tab, css(".pane"), Porthole(7, number).pixels(waiting.bow(), hue: color), 100)
      expect_no_hint(tab, 7, replies[..number], waiting.strength(), kind: kind)
    }

    reply(tab, says_yes, kind: kind, is_last: number == replies.size - 1)
  }
}

// The report's words, its charts' lines and the logbook's text.
fn outcome_of(tab: BrowserTab) -> (Text, List<Text?>, Text?) {
  lines = List.filled_by(
    tab.count(css(".summary")),
    i => tab.attribute(css(".summary:nth-of-type({i + 1}) polyline"), "points"),
  )
  (tab.screen(), lines, tab.stored(:local, "logbook"))
}

test "a usual watch's answer is taken back, and its window comes back shut and just as it was" {
  set_time_limit(200s)
  tab = at_first_window()
  number = storm_of(tab)
  tab.press("backspace")
  expect tab.count(css(".shut")) == 0
  expect_no_hint(tab, number, [], 24)

  tab.press("y")
  wait(500ms)
  tab.press("backspace")
  wait_almost(:settling)
  tab.press("y")
  expect tab.count(css(".shut")) == 1
  wait_the_rest()
  expect tab.count(css(".shut")) == 0
  expect_no_hint(tab, number, [], 24)
  expect_drawn(tab, css(".pane"), Porthole(number, 0).pixels(Round(number).bow()), 100)

  // The new answer is on offer for its own full time, and no longer.
  tab.press("n")
  wait_almost(:pause)
  expect tab.is_enabled("Take back") and tab.is_visible("Window 2 of 40")
  wait_the_rest()
  tab.press("backspace")
  expect_no_hint(tab, number, [false], 24)

  finish_watch(tab, [false; 39])
  expect tab.has_text(css(".findings > :first-child"), "You followed it to 80°")
  expect tab.has_text(css(".findings > :last-child"), "You followed it to 60°")
}

test "taking back goes back one answer and no further, and the new one can be taken back too" {
  set_time_limit(120s)
  tab = just_after(10)
  for _ in 0..2 { tab.press("backspace") }
  expect_answered(tab, 9)

  wait_out(:settling)
  reply(tab, false, kind: :colors)
  wait(1m)
  expect tab.is_visible("Window 11 of 120")
  for _ in 0..2 { tab.press("backspace") }
  expect_answered(tab, 9)
}

test "Backspace takes nothing back if it's held or has Ctrl, Alt or Meta, or while giving up is asked" {
  set_time_limit(120s)
  tab = just_after(4)
  wait_out(:settling)
  tab.key_down("backspace")
  for says_yes in ten_answers[3..5] {
    wait_out(:settling)
    press_answer(tab, says_yes)
    tab.key_repeat("backspace")
  }

  tab.key_up("backspace")
  for key in ["ctrl", "alt", "meta"] { tab.press("{key}+backspace") }
  tab.click("Give up this watch")
  tab.press("backspace")
  tab.click("Keep watching")
  expect_answered(tab, 5, is_on_offer: true)

  tab.press("backspace")
  expect_answered(tab, 4)
}

test "after a reload, an answer that was taken back stays so, and one that wasn't stands" {
  set_time_limit(120s)
  tab = just_after(10)
  tab.click("Take back")
  tab.reload()
  expect_answered(tab, 9)

  wait_out(:settling)
  tab.press("y")
  tab.reload()
  tab.press("backspace")
  expect_answered(tab, 10)
}

test "a reload in a usual watch's pause lets the answer stand, and the ladder move" {
  set_time_limit(120s)
  var expected = Round(7)
  tab = open_kept(kept_usual("looking", []))
  while expected.strength() == 24 {
    says_yes = expected.bow() is not none
    expected.answer(says_yes)
    press_answer(tab, says_yes)
    tab.reload()
    tab.press("backspace")
    expect_no_hint(tab, 7, said_in(expected), expected.strength())
    wait_out(:settling)
  }
}

test "the report and its line wait for the last answer to stand, which a reload doesn't lose" {
  set_time_limit(200s)
  (_, kept) = each(at_last_window)
  tab = open_kept(kept, logbook: earlier_logbook)
  asked = tab.screen()
  tab.press("y")
  wait_almost(:pause)
  tab.press("n")
  expect tab.texts(css("hgroup")).all(words => asked.replace("\n", " ").contains(words))
  expect tab.count(css(".shut")) == 1 and tab.is_disabled("Give up this watch")
  expect tab.stored(:local, "logbook") == earlier_logbook

  if each(false, true) {
    tab.reload()
    expect tab.browser_messages() == ["Leave site?"]
  } else {
    wait_the_rest()
  }

  expect logged(tab) == ["No. 8", "No. 7"]
  wait(2s)
  tab.reload()
  expect logged(tab) == ["No. 8", "No. 7"]
    and tab.count(css(".tile:is(.is-found, .is-imagined)")) == 1
}

test "a last answer that's taken back finishes nothing, however long its window then waits" {
  set_time_limit(200s)
  (kind, kept) = each(at_last_window)
  tab = open_kept(kept, logbook: earlier_logbook)
  asked = tab.screen()
  tab.press("y")
  wait(1s)
  tab.press("backspace")
  wait(1m)
  expect tab.screen() == asked
  tab.reload()
  expect tab.screen() == asked and tab.stored(:local, "logbook") == earlier_logbook

  wait_out(:settling)
  reply(tab, false, kind: kind, is_last: true)
  tab.press("backspace")
  expect logged(tab) == ["No. 8", "No. 7"]
}

test "a pause that's left over from an answer that was taken back doesn't cut the next offer short" {
  tab = open_kept(kept_usual("looking", [false; 39]), logbook: earlier_logbook)
  tab.press("y")
  tab.press("backspace")
  wait_out(:settling)
  tab.press("n")
  wait_almost(:pause)
  expect tab.is_enabled("Take back") and tab.stored(:local, "logbook") == earlier_logbook
}

test "slips that were taken back leave no trace in a usual watch's report or logbook" {
  set_time_limit(400s)
  replies = said_in(played_round(7, so_far => (so_far.bow() else 0) >= 4))
  tab = open_kept(kept_usual("looking", []), logbook: earlier_logbook)
  play_with_slips(tab, :usual, replies, [9, 10, 25, 40])
  expect logged(tab) == ["No. 8", "No. 7"]
  slipped = outcome_of(tab)
  tab.close()

  steady = open_kept(kept_usual("looking", []), logbook: earlier_logbook, browser: "another")
  finish_watch(steady, replies)
  expect outcome_of(steady) == slipped
}

test "slips that were taken back leave no trace in a color watch's report or logbook" {
  set_time_limit(600s)
  replies = color_answers(7, [4, 3, 6])
  tab = open_kept(kept_colors("looking", []), logbook: earlier_logbook)
  play_with_slips(tab, :colors, replies, [31, 62, 93, 120])
  expect tab.texts(css(".figures > :nth-child(2) dd")) == ["65 of 100", "72 of 100", "55 of 100"]
  expect tab.texts(css("tbody tr"))
    == ["No. 8 You lose blue first Red 4.0, green 3.0, blue 6.0 – –", "No. 7 Sharp sight 3.2 1 66"]
  slipped = outcome_of(tab)
  tab.close()

  steady =
    open_kept(kept_colors("looking", replies[..119]), logbook: earlier_logbook, browser: "another")
  finish_watch(steady, replies[119..], kind: :colors)
  expect outcome_of(steady) == slipped
}
