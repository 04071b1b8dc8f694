// Giving up a watch, and leaving a report for another storm.
import test_tabs { css, wait }
import ./helpers {
  at_last_window, earlier_logbook, expect_no_hint, expect_report_kept, kept_usual, open_kept,
  opening, reply, start_another_storm, storm_of, wait_out,
}
import ./round { Round }

with test_tabs

test "giving up asks first, takes no answer meanwhile, and leaves nothing of the watch" {
  set_time_limit(120s)
  tab = open_kept(kept_usual("looking", [false; 11]), logbook: earlier_logbook)
  tab.click("Give up this watch")
  tab.press("n")
  wait_out(:settling)
  tab.click("Keep watching")
  expect tab.is_visible("Window 12 of 40")

  tab.set_storage_full(each(false, true))
  tab.click("Give up this watch")
  tab.click("Give up")
  expect tab.is_visible(opening) and storm_of(tab) != 7
  tab.reload()
  expect tab.is_visible(opening) and storm_of(tab) != 7
  expect tab.stored(:local, "logbook") == earlier_logbook
}

test "a held Enter doesn't give a watch up, and the keys answer again once the question has gone" {
  tab = open_kept(kept_usual("looking", [false; 11]))
  tab.focus("Give up this watch")
  tab.key_down("enter")
  tab.key_repeat("enter")
  tab.key_up("enter")
  tab.press("escape")
  reply(tab, true)
  expect tab.is_visible("Window 13 of 40")
}

test "an answer comes to stand behind the question about giving up" {
  tab = open_kept(kept_usual("looking", [false; 4]))
  tab.press("y")
  wait(300ms)
  tab.click("Give up this watch")
  expect tab.is_visible("Your marks and answers will be lost, and nothing will go in your logbook.")
  wait(2s)
  tab.click("Keep watching")
  expect tab.is_visible("Window 6 of 40") and tab.count(css(".shut")) == 0
  expect tab.is_disabled("Take back")

  tab.press("backspace")
  five = [false, false, false, false, true]
  expect_no_hint(tab, 7, five, Round.after(7, five).strength())
}

test "\"Another storm\" asks first, and the report stays until that's accepted" {
  set_time_limit(400s)
  (kind, kept) = each(at_last_window)
  (width, height) = each((1280, 800), (360, 640))
  tab = open_kept(kept, size: (width, height))
  reply(tab, false, kind: kind, is_last: true)
  book = tab.stored(:local, "logbook") else panic("the watch wasn't entered")
  expect book.split_text("number").list().size == 2

  tab.double_click("Another storm")
  expect tab.has_text(css("dialog"), "This report can't be opened again.")
  tab.reload()
  expect_report_kept(tab)

  for key in ["escape", "enter"] {
    tab.press_in("Another storm", "enter")
    expect tab.is_focused("Keep the report")
    tab.press(key)
    expect tab.count(css("dialog")) == 0
    expect_report_kept(tab)
  }

  start_another_storm(tab)
  expect tab.is_visible(opening) and storm_of(tab) != 7
  expect tab.stored(:local, "logbook") == book
}
