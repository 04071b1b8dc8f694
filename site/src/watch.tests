import test_tabs { BrowserTab, css, open_blank_tab, open_tab, wait }
import ./helpers {
  at_first_window, at_last_window, color_answers, earlier_logbook, expect_drawn, expect_no_hint,
  finish_watch, is_in_sight, kept_colors, kept_usual, mark_bows, open_first_color_window,
  open_first_window, open_kept, play_well, played_round, press_answer, reload_report, reply,
  said_in, start_another_storm, storm_of, wait_almost, wait_out, wait_the_rest,
}
import ./round { Round }

with test_tabs

const opening = "Where does a rainbow end?"

fn logged(tab: BrowserTab) -> List<Text> { tab.texts(css("tbody tr > :first-child")) }

test "before the first mark, a reload brings a new storm" {
  tab = open_tab("/")
  first_storm = storm_of(tab)
  tab.click("Follow the bows")
  tab.reload()
  expect tab.is_visible(opening) and storm_of(tab) != first_storm
}

test "a reload keeps the screen and both marks, even one that isn't confirmed" {
  set_time_limit(120s)
  tab = open_tab("/")
  first_storm = storm_of(tab)
  tab.click("Follow the bows")
  tab.type("Place on the inner bow", "80")
  tab.click("It ends here")
  tab.type("Place on the outer bow", "60")
  tab.reload()
  expect storm_of(tab) == first_storm and tab.value("Place on the outer bow") == "60"
  tab.click("Back")
  tab.reload()
  expect tab.value("Place on the inner bow") == "80"
  for _ in 0..2 { tab.click("It ends here") }
  tab.reload()
  expect storm_of(tab) == first_storm and tab.is_visible("Now for the windows")
}

test "a reload comes back to the waiting window, and the report is the one that no reload gives" {
  set_time_limit(400s)
  tab = at_first_window()
  tab.store(:local, "logbook", earlier_logbook)
  number = storm_of(tab)
  at_start = tab.stored(:tab, "watch") else panic("nothing was kept")
  var expected = Round(number)
  for window in 0..40 {
    if window == 17 {
      other = at_first_window()
      reply(other, true)
      expect storm_of(other) != number
      other.close()
    }

    if window >= 17 {
      tab.reload()
      tab.press("y")
      expect tab.count(css(".shut")) == 1
      wait_out(:settling)
      expect_no_hint(tab, number, said_in(expected), expected.strength())
      expect_drawn(tab, css(".pane"), Porthole(number, window).pixels(expected.bow()), 16)
    }

    says_yes = (expected.bow() else 0) >= 4 or window == 20
    reply(tab, says_yes, is_last: window == 39)
    expected.answer(says_yes)
  }

  reload_report(tab)
  report = tab.screen()
  expect logged(tab) == ["No. 8", "No. 7"] and report.contains("You followed it to 60°")
  tab.close()

  unbroken = open_kept(at_start, logbook: earlier_logbook, browser: "another")
  finish_watch(unbroken, said_in(expected))
  expect unbroken.screen() == report
}

test "a report comes back until another storm is asked for, and is entered in the logbook once" {
  set_time_limit(400s)
  tab = at_first_window()
  _ = play_well(tab)
  report = tab.screen()
  for _ in 0..2 {
    reload_report(tab)
    expect tab.screen() == report
  }

  start_another_storm(tab)
  tab.reload()
  expect tab.is_visible(opening)
  mark_bows(tab, 80, 60)
  open_first_window(tab)
  _ = play_well(tab)
  expect logged(tab) == ["No. 2", "No. 1"]
}

test "a damaged or impossible watch gives way to a new storm, and the logbook is left whole" {
  tab = open_kept(
    each(
      kept_usual("looking", [false; 17]).first_bytes(90),
      kept_usual("report", [false; 41]),
      kept_usual("report", [false; 39]),
    ),
    logbook: earlier_logbook,
  )
  expect tab.is_visible(opening) and storm_of(tab) != 7
  expect tab.stored(:local, "logbook") == earlier_logbook
}

test "with the storage full from the start, a watch plays to its report" {
  set_time_limit(200s)
  tab = open_blank_tab()
  tab.set_storage_full(true)
  tab.visit("/")
  mark_bows(tab, 80, 60)
  open_first_window(tab)
  _ = play_well(tab)
  expect tab.texts(css(".verdict")) == ["Sharp sight"]
}

test "if the storage fills partway, a reload doesn't ask an answered window again" {
  tab = open_kept(kept_usual("looking", [false; 17]))
  tab.set_storage_full(true)
  reply(tab, true)
  expect tab.is_visible("Window 19 of 40")
  tab.reload()
  expect tab.is_visible(opening) and storm_of(tab) != 7
}

test "giving up asks first, takes no answer meanwhile, and leaves nothing of the watch" {
  set_time_limit(120s)
  tab = open_kept(kept_usual("looking", [false; 11]), logbook: earlier_logbook)
  tab.click("Give up this watch")
  tab.press("n")
  wait_out(:settling)
  tab.click("Keep watching")
  expect tab.is_visible("Window 12 of 40")

  tab.set_storage_full(each(false, true))
  tab.click("Give up this watch")
  tab.click("Give up")
  expect tab.is_visible(opening) and storm_of(tab) != 7
  tab.reload()
  expect tab.is_visible(opening) and storm_of(tab) != 7
  expect tab.stored(:local, "logbook") == earlier_logbook
}

test "a held Enter doesn't give a watch up, and the keys answer again once the question has gone" {
  tab = open_kept(kept_usual("looking", [false; 11]))
  tab.focus("Give up this watch")
  tab.key_down("enter")
  tab.key_repeat("enter")
  tab.key_up("enter")
  tab.press("escape")
  reply(tab, true)
  expect tab.is_visible("Window 13 of 40")
}

test "an answer comes to stand behind the question about giving up" {
  tab = open_kept(kept_usual("looking", [false; 4]))
  tab.press("y")
  wait(300ms)
  tab.click("Give up this watch")
  expect tab.is_visible("Your marks and answers will be lost, and nothing will go in your logbook.")
  wait(2s)
  tab.click("Keep watching")
  expect tab.is_visible("Window 6 of 40") and tab.count(css(".shut")) == 0
  expect tab.is_disabled("Take back")

  tab.press("backspace")
  five = [false, false, false, false, true]
  expect_no_hint(tab, 7, five, Round.after(7, five).strength())
}

// A browser duplicates a tab by copying what it has kept.
test "a duplicated tab goes on with its own copy, and a duplicated report isn't entered again" {
  set_time_limit(200s)
  tab = open_kept(kept_usual("looking", [false; 38]), logbook: earlier_logbook)
  twin = open_kept(tab.stored(:tab, "watch"))
  tab.press("y")
  twin.press("n")
  tab.reload()
  twin.reload()
  wait_out(:settling)
  expect tab.count(css(".yes")) == 1 and twin.count(css(".yes")) == 0
  reply(tab, false, is_last: true)
  reply(twin, false, is_last: true)
  expect logged(open_kept(twin.stored(:tab, "watch"))) == ["No. 9", "No. 8", "No. 7"]
}

test "a color watch is kept, guarded and can be given up from its first window, and not before" {
  is_opened = each(false, true)
  tab = open_tab("/")
  first_storm = storm_of(tab)
  tab.click("Start a color watch")
  if is_opened { open_first_window(tab) }
  expect tab.is_visible("Give up this watch") == is_opened
  tab.reload()
  expect tab.browser_messages().has("Leave site?") == is_opened
  expect (storm_of(tab) == first_storm) == is_opened
  expect tab.is_visible(if is_opened { "Window 1 of 120" } else { opening })
}

test "a color watch comes back to its waiting window, and ends in the report that no reload gives" {
  set_time_limit(400s)
  replies = color_answers(7, [4, 3, 6])
  tab = open_kept(kept_colors("looking", []), logbook: earlier_logbook)
  tab.resize(667, 320)
  for says_yes in replies[..61] { reply(tab, says_yes, kind: :colors) }
  tab.reload()
  tab.press("y")
  expect tab.count(css(".shut")) == 1
  wait_out(:settling)

  green = turns.round_of(7, :green, replies).answers[20]
  expect tab.is_visible("Window 62 of 120")
  expect_no_hint(tab, 7, replies[..61], green.strength, kind: :colors)
  expect_drawn(tab, css(".pane"), Porthole(7, 61).pixels(green.bow(), hue: :green), 100)
  for box in tab.bounding_boxes(css("h2 strong, .pane, .answers button")) {
    expect is_in_sight(box, 667, 320)
  }

  finish_watch(tab, replies[61..], kind: :colors)
  report = tab.screen()
  expect report.contains("You lose blue first")
  tab.close()

  unbroken = open_kept(kept_colors("looking", []), logbook: earlier_logbook, browser: "another")
  unbroken.resize(667, 320)
  finish_watch(unbroken, replies, kind: :colors)
  expect unbroken.screen() == report
}

test "a color watch with too many answers, or too few for its report, gives way to a new storm" {
  (screen, count) = each(("looking", 121), ("report", 121), ("report", 40))
  tab = open_kept(kept_colors(screen, List.filled(count, false)), logbook: earlier_logbook)
  expect tab.is_visible(opening) and storm_of(tab) != 7
  expect tab.stored(:local, "logbook") == earlier_logbook
}

test "an older page's watch and logbook go on, and only a finished color watch adds a line, once" {
  set_time_limit(600s)
  tab = open_kept(kept_usual("looking", [false; 17]), logbook: earlier_logbook)
  expect tab.is_visible("Window 18 of 40")
  expect_drawn(tab, css(".pane"), Porthole(7, 17).pixels(Round.after(7, [false; 17]).bow()), 100)
  finish_watch(tab, [false; 23])
  older: List<Text> = ["No. 8 Too cautious to tell – 0 0", "No. 7 Sharp sight 3.2 1 66"]
  expect tab.texts(css("tbody tr")) == older

  start_another_storm(tab)
  open_first_color_window(tab)
  for _ in 0..49 { reply(tab, true, kind: :colors) }
  expect tab.is_visible("Window 50 of 120")
  tab.click("Give up this watch")
  expect tab.has_text(css("dialog"), "Your answers will be lost")
  tab.click("Give up")

  open_first_color_window(tab)
  finish_watch(tab, color_answers(storm_of(tab), [4, 3, 6]), kind: :colors)
  tab.press("n")
  tab.reload()
  reload_report(tab)
  expect tab.texts(css("tbody tr"))
    == ["No. 9 You lose blue first Red 4.0, green 3.0, blue 6.0 – –", older[0], older[1]]
}

test "the report and its line wait for the last answer to stand, which a reload doesn't lose" {
  set_time_limit(200s)
  (_, kept) = each(at_last_window)
  tab = open_kept(kept, logbook: earlier_logbook)
  asked = tab.screen()
  tab.press("y")
  wait_almost(:pause)
  tab.press("n")
  expect tab.texts(css("hgroup")).all(words => asked.replace("\n", " ").contains(words))
  expect tab.count(css(".shut")) == 1 and tab.is_disabled("Give up this watch")
  expect tab.stored(:local, "logbook") == earlier_logbook

  if each(false, true) {
    tab.reload()
    expect tab.browser_messages() == ["Leave site?"]
  } else {
    wait_the_rest()
  }

  expect logged(tab) == ["No. 8", "No. 7"]
  wait(2s)
  tab.reload()
  expect logged(tab) == ["No. 8", "No. 7"]
    and tab.count(css(".tile:is(.is-found, .is-imagined)")) == 1
}

test "a usual watch's answer is taken back, and its window comes back shut and just as it was" {
  set_time_limit(200s)
  tab = at_first_window()
  number = storm_of(tab)
  tab.press("backspace")
  expect tab.count(css(".shut")) == 0
  expect_no_hint(tab, number, [], 24)

  tab.press("y")
  wait(500ms)
  tab.press("backspace")
  wait_almost(:settling)
  tab.press("y")
  expect tab.count(css(".shut")) == 1
  wait_the_rest()
  expect tab.count(css(".shut")) == 0
  expect_no_hint(tab, number, [], 24)
  expect_drawn(tab, css(".pane"), Porthole(number, 0).pixels(Round(number).bow()), 100)

  // The new answer is on offer for its own full time, and no longer.
  tab.press("n")
  wait_almost(:pause)
  expect tab.is_enabled("Take back") and tab.is_visible("Window 2 of 40")
  wait_the_rest()
  tab.press("backspace")
  expect_no_hint(tab, number, [false], 24)

  finish_watch(tab, [false; 39])
  expect tab.has_text(css(".findings > :first-child"), "You followed it to 80°")
  expect tab.has_text(css(".findings > :last-child"), "You followed it to 60°")
}

// Gives `replies` to a watch of storm 7. At each of the windows in `slips`, it first gives the
// other answer and takes it back.
fn play_with_slips(tab: BrowserTab, kind: turns.Kind, replies: [Bool], slips: [Int]) {
  for number, says_yes in replies {
    if slips.has(number + 1) {
      press_answer(tab, not says_yes)
      wait(900ms)
      tab.click("Take back")
      expect tab.count(css(".shut")) == 1
      wait_out(:settling)

      color = kind.hue_at(number)
      waiting = turns.round_of(7, color, replies[..number])
      expect_drawn(tab, css(".pane"), Porthole(7, number).pixels(waiting.bow(), hue: color), 100)
      expect_no_hint(tab, 7, replies[..number], waiting.strength(), kind: kind)
    }

    reply(tab, says_yes, kind: kind, is_last: number == replies.size - 1)
  }
}

// The report's words, its charts' lines and the logbook's text.
fn outcome_of(tab: BrowserTab) -> (Text, List<Text?>, Text?) {
  lines = List.filled_by(
    tab.count(css(".summary")),
    i => tab.attribute(css(".summary:nth-of-type({i + 1}) polyline"), "points"),
  )
  (tab.screen(), lines, tab.stored(:local, "logbook"))
}

test "slips that were taken back leave no trace in a color watch's report or logbook" {
  set_time_limit(600s)
  replies = color_answers(7, [4, 3, 6])
  tab = open_kept(kept_colors("looking", []), logbook: earlier_logbook)
  play_with_slips(tab, :colors, replies, [31, 62, 93, 120])
  expect tab.texts(css(".figures > :nth-child(2) dd")) == ["65 of 100", "72 of 100", "55 of 100"]
  expect tab.texts(css("tbody tr"))
    == ["No. 8 You lose blue first Red 4.0, green 3.0, blue 6.0 – –", "No. 7 Sharp sight 3.2 1 66"]
  slipped = outcome_of(tab)
  tab.close()

  steady =
    open_kept(kept_colors("looking", replies[..119]), logbook: earlier_logbook, browser: "another")
  finish_watch(steady, replies[119..], kind: :colors)
  expect outcome_of(steady) == slipped
}

test "slips that were taken back leave no trace in a usual watch's report or logbook" {
  set_time_limit(400s)
  replies = said_in(played_round(7, so_far => (so_far.bow() else 0) >= 4))
  tab = open_kept(kept_usual("looking", []), logbook: earlier_logbook)
  play_with_slips(tab, :usual, replies, [9, 10, 25, 40])
  expect logged(tab) == ["No. 8", "No. 7"]
  slipped = outcome_of(tab)
  tab.close()

  steady = open_kept(kept_usual("looking", []), logbook: earlier_logbook, browser: "another")
  finish_watch(steady, replies)
  expect outcome_of(steady) == slipped
}

const ten_answers: List<Bool> = [true, false, false, true, true, false, true, false, true, true]

// Gives a color watch of storm 7 the first `count` of those, and doesn't wait after the last.
fn just_after(count: Int) -> BrowserTab {
  tab = open_kept(kept_colors("looking", []))
  for says_yes in ten_answers[..count - 1] { reply(tab, says_yes, kind: :colors) }
  press_answer(tab, ten_answers[count - 1])
  tab
}

// Expects the next window to be waiting, with just the first `count` of those answers behind it.
fn expect_answered(tab: BrowserTab, count: Int, is_on_offer: Bool = false) {
  waiting = turns.round_of(7, turns.Kind.colors.hue_at(count), ten_answers[..count])
  expect_no_hint(
    tab,
    7,
    ten_answers[..count],
    waiting.strength(),
    kind: :colors,
    is_on_offer: is_on_offer,
  )
}

test "taking back goes back one answer and no further, and the new one can be taken back too" {
  set_time_limit(120s)
  tab = just_after(10)
  for _ in 0..2 { tab.press("backspace") }
  expect_answered(tab, 9)

  wait_out(:settling)
  reply(tab, false, kind: :colors)
  wait(1m)
  expect tab.is_visible("Window 11 of 120")
  for _ in 0..2 { tab.press("backspace") }
  expect_answered(tab, 9)
}

test "after a reload, an answer that was taken back stays so, and one that wasn't stands" {
  set_time_limit(120s)
  tab = just_after(10)
  tab.click("Take back")
  tab.reload()
  expect_answered(tab, 9)

  wait_out(:settling)
  tab.press("y")
  tab.reload()
  tab.press("backspace")
  expect_answered(tab, 10)
}

test "a reload in a usual watch's pause lets the answer stand, and the ladder move" {
  set_time_limit(120s)
  var expected = Round(7)
  tab = open_kept(kept_usual("looking", []))
  while expected.strength() == 24 {
    says_yes = expected.bow() is not none
    expected.answer(says_yes)
    press_answer(tab, says_yes)
    tab.reload()
    tab.press("backspace")
    expect_no_hint(tab, 7, said_in(expected), expected.strength())
    wait_out(:settling)
  }
}

test "Backspace takes nothing back if it's held or has Ctrl, Alt or Meta, or while giving up is asked" {
  set_time_limit(120s)
  tab = just_after(4)
  wait_out(:settling)
  tab.key_down("backspace")
  for says_yes in ten_answers[3..5] {
    wait_out(:settling)
    press_answer(tab, says_yes)
    tab.key_repeat("backspace")
  }

  tab.key_up("backspace")
  for key in ["ctrl", "alt", "meta"] { tab.press("{key}+backspace") }
  tab.click("Give up this watch")
  tab.press("backspace")
  tab.click("Keep watching")
  expect_answered(tab, 5, is_on_offer: true)

  tab.press("backspace")
  expect_answered(tab, 4)
}

test "a last answer that's taken back finishes nothing, however long its window then waits" {
  set_time_limit(200s)
  (its_kind, kept) = each(at_last_window)
  tab = open_kept(kept, logbook: earlier_logbook)
  asked = tab.screen()
  tab.press("y")
  wait(1s)
  tab.press("backspace")
  wait(1m)
  expect tab.screen() == asked
  tab.reload()
  expect tab.screen() == asked and tab.stored(:local, "logbook") == earlier_logbook

  wait_out(:settling)
  reply(tab, false, kind: its_kind, is_last: true)
  tab.press("backspace")
  expect logged(tab) == ["No. 8", "No. 7"]
}

test "a pause that's left over from an answer that was taken back doesn't cut the next offer short" {
  tab = open_kept(kept_usual("looking", [false; 39]), logbook: earlier_logbook)
  tab.press("y")
  tab.press("backspace")
  wait_out(:settling)
  tab.press("n")
  wait_almost(:pause)
  expect tab.is_enabled("Take back") and tab.stored(:local, "logbook") == earlier_logbook
}
