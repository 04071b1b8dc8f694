// What a tab keeps of its watch, and takes up again after a reload.
import test_tabs { css, open_blank_tab, open_tab }
import ./helpers {
  at_first_window, color_answers, earlier_logbook, expect_drawn, expect_no_hint, finish_watch,
  is_in_sight, kept_colors, kept_usual, logged, mark_bows, open_first_color_window,
  open_first_window, open_kept, opening, play_well, reload_report, reply, said_in,
  start_another_storm, storm_of, wait_out,
}
import ./porthole { Porthole }
import ./round { Round }
import ./turns

with test_tabs

test "before the first mark, a reload brings a new storm" {
  tab = open_tab("/")
  first_storm = storm_of(tab)
  tab.click("Follow the bows")
  tab.reload()
  expect tab.is_visible(opening) and storm_of(tab) != first_storm
}

test "a color watch is kept, guarded and can be given up from its first window, and not before" {
  is_opened = each(false, true)
  tab = open_tab("/")
  first_storm = storm_of(tab)
  tab.click("Start a color watch")
  if is_opened { open_first_window(tab) }
  expect tab.is_visible("Give up this watch") == is_opened
  tab.reload()
  expect tab.browser_messages().has("Leave site?") == is_opened
  expect (storm_of(tab) == first_storm) == is_opened
  expect tab.is_visible(if is_opened { "Window 1 of 120" } else { opening })
}

test "a reload keeps the screen and both marks, even one that isn't confirmed" {
  set_time_limit(120s)
  tab = open_tab("/")
  first_storm = storm_of(tab)
  tab.click("Follow the bows")
  tab.type("Place on the inner bow", "80")
  tab.click("It ends here")
  tab.type("Place on the outer bow", "60")
  tab.reload()
  expect storm_of(tab) == first_storm and tab.value("Place on the outer bow") == "60"
  tab.click("Back")
  tab.reload()
  expect tab.value("Place on the inner bow") == "80"
  for _ in 0..2 { tab.click("It ends here") }
  tab.reload()
  expect storm_of(tab) == first_storm and tab.is_visible("Now for the windows")
}

test "a reload comes back to the waiting window, and the report is the one that no reload gives" {
  set_time_limit(400s)
  tab = at_first_window()
  tab.store(:local, "logbook", earlier_logbook)
  number = storm_of(tab)
  at_start = tab.stored(:tab, "watch") else panic("nothing was kept")
  var expected = Round(number)
  for window in 0..40 {
    if window == 17 {
      other = at_first_window()
      reply(other, true)
      expect storm_of(other) != number
      other.close()
    }

    if window >= 17 {
      tab.reload()
      tab.press("y")
      expect tab.count(css(".shut")) == 1
      wait_out(:settling)
      expect_no_hint(tab, number, said_in(expected), expected.strength())
      expect_drawn(tab, css(".pane"), Porthole(number, window).pixels(expected.bow()), 16)
    }

    says_yes = (expected.bow() else 0) >= 4 or window == 20
    reply(tab, says_yes, is_last: window == 39)
    expected.answer(says_yes)
  }

  reload_report(tab)
  report = tab.screen()
  expect logged(tab) == ["No. 8", "No. 7"] and report.contains("You followed it to 60°")
  tab.close()

  unbroken = open_kept(at_start, logbook: earlier_logbook, browser: "another")
  finish_watch(unbroken, said_in(expected))
  expect unbroken.screen() == report
}

test "a color watch comes back to its waiting window, and ends in the report that no reload gives" {
  set_time_limit(400s)
  replies = color_answers(7, [4, 3, 6])
  tab = open_kept(kept_colors("looking", []), logbook: earlier_logbook)
  tab.resize(667, 320)
  for says_yes in replies[..61] { reply(tab, says_yes, kind: :colors) }
  tab.reload()
  tab.press("y")
  expect tab.count(css(".shut")) == 1
  wait_out(:settling)

  green = turns.round_of(7, :green, replies).answers[20]
  expect tab.is_visible("Window 62 of 120")
  expect_no_hint(tab, 7, replies[..61], green.strength, kind: :colors)
  expect_drawn(tab, css(".pane"), Porthole(7, 61).pixels(green.bow(), hue: :green), 100)
  for box in tab.bounding_boxes(css("h2 strong, .pane, .answers button")) {
    expect is_in_sight(box, 667, 320)
  }

  finish_watch(tab, replies[61..], kind: :colors)
  report = tab.screen()
  expect report.contains("You lose blue first")
  tab.close()

  unbroken = open_kept(kept_colors("looking", []), logbook: earlier_logbook, browser: "another")
  unbroken.resize(667, 320)
  finish_watch(unbroken, replies, kind: :colors)
  expect unbroken.screen() == report
}

test "a report comes back until another storm is asked for, and is entered in the logbook once" {
  set_time_limit(400s)
  tab = at_first_window()
  _ = play_well(tab)
  report = tab.screen()
  for _ in 0..2 {
    reload_report(tab)
    expect tab.screen() == report
  }

  start_another_storm(tab)
  tab.reload()
  expect tab.is_visible(opening)
  mark_bows(tab, 80, 60)
  open_first_window(tab)
  _ = play_well(tab)
  expect logged(tab) == ["No. 2", "No. 1"]
}

// A browser duplicates a tab by copying what it has kept.
test "a duplicated tab goes on with its own copy, and a duplicated report isn't entered again" {
  set_time_limit(200s)
  tab = open_kept(kept_usual("looking", [false; 38]), logbook: earlier_logbook)
  twin = open_kept(tab.stored(:tab, "watch"))
  tab.press("y")
  twin.press("n")
  tab.reload()
  twin.reload()
  wait_out(:settling)
  expect tab.count(css(".yes")) == 1 and twin.count(css(".yes")) == 0
  reply(tab, false, is_last: true)
  reply(twin, false, is_last: true)
  expect logged(open_kept(twin.stored(:tab, "watch"))) == ["No. 9", "No. 8", "No. 7"]
}

test "an older page's watch and logbook go on, and only a finished color watch adds a line, once" {
  set_time_limit(600s)
  tab = open_kept(kept_usual("looking", [false; 17]), logbook: earlier_logbook)
  expect tab.is_visible("Window 18 of 40")
  expect_drawn(tab, css(".pane"), Porthole(7, 17).pixels(Round.after(7, [false; 17]).bow()), 100)
  finish_watch(tab, [false; 23])
  older: List<Text> = ["No. 8 Too cautious to tell – 0 0", "No. 7 Sharp sight 3.2 1 66"]
  expect tab.texts(css("tbody tr")) == older

  start_another_storm(tab)
  open_first_color_window(tab)
  for _ in 0..49 { reply(tab, true, kind: :colors) }
  expect tab.is_visible("Window 50 of 120")
  tab.click("Give up this watch")
  expect tab.has_text(css("dialog"), "Your answers will be lost")
  tab.click("Give up")

  open_first_color_window(tab)
  finish_watch(tab, color_answers(storm_of(tab), [4, 3, 6]), kind: :colors)
  tab.press("n")
  tab.reload()
  reload_report(tab)
  expect tab.texts(css("tbody tr"))
    == ["No. 9 You lose blue first Red 4.0, green 3.0, blue 6.0 – –", older[0], older[1]]
}

test "a damaged or impossible watch gives way to a new storm, and the logbook is left whole" {
  tab = open_kept(
    each(
      kept_usual("looking", [false; 17]).first_bytes(90),
      kept_usual("report", [false; 41]),
      kept_usual("report", [false; 39]),
    ),
    logbook: earlier_logbook,
  )
  expect tab.is_visible(opening) and storm_of(tab) != 7
  expect tab.stored(:local, "logbook") == earlier_logbook
}

test "a color watch with too many answers, or too few for its report, gives way to a new storm" {
  (screen, count) = each(("looking", 121), ("report", 121), ("report", 40))
  tab = open_kept(kept_colors(screen, List.filled(count, false)), logbook: earlier_logbook)
  expect tab.is_visible(opening) and storm_of(tab) != 7
  expect tab.stored(:local, "logbook") == earlier_logbook
}

test "with the storage full from the start, a watch plays to its report" {
  set_time_limit(200s)
  tab = open_blank_tab()
  tab.set_storage_full(true)
  tab.visit("/")
  mark_bows(tab, 80, 60)
  open_first_window(tab)
  _ = play_well(tab)
  expect tab.texts(css(".verdict")) == ["Sharp sight"]
}

test "if the storage fills partway, a reload doesn't ask an answered window again" {
  tab = open_kept(kept_usual("looking", [false; 17]))
  tab.set_storage_full(true)
  reply(tab, true)
  expect tab.is_visible("Window 19 of 40")
  tab.reload()
  expect tab.is_visible(opening) and storm_of(tab) != 7
}
