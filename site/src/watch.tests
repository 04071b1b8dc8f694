import json
import test_tabs { BrowserTab, css, open_blank_tab, open_tab, wait }
import ./helpers {
  at_first_window, expect_drawn, expect_no_hint, mark_bows, open_first_window, play_well, reply,
  storm_of,
}
import ./round { Round }

with test_tabs

const opening = "Where does a rainbow end?"
const earlier = `{"entries":[{"number":7,"verdict":"sharp","limit":32,"score":66,"imagined":1}]}`

// What's kept of a watch of storm 7 that has said no to `count` windows.
fn kept_text(phase: Str, count: Int) -> Text {
  json.fill(
    `{"storm":7,"phase":?,"inner_mark":80,"outer_mark":60,"said_yes":?}`,
    phase,
    List.filled(count, false),
  )
}

fn open_with(kept_watch: Str, browser: Str = "tab") -> BrowserTab {
  tab = open_blank_tab(browser: browser)
  tab.store(:local, "logbook", earlier)
  tab.store(:tab, "watch", kept_watch)
  tab.visit("/")
  wait(400ms)
  tab
}

fn logged(tab: BrowserTab) -> List<Text> { tab.texts(css("tbody tr > :first-child")) }

test "before the first mark, a reload brings a new storm" {
  tab = open_tab("/")
  first_storm = storm_of(tab)
  tab.click("Follow the bows")
  tab.reload()
  expect tab.is_visible(opening) and storm_of(tab) != first_storm
}

test "a reload keeps the screen and both marks, even one that isn't confirmed" {
  set_time_limit(120s)
  tab = open_tab("/")
  first_storm = storm_of(tab)
  tab.click("Follow the bows")
  tab.type("Place on the inner bow", "80")
  tab.click("It ends here")
  tab.type("Place on the outer bow", "60")
  tab.reload()
  expect storm_of(tab) == first_storm and tab.value("Place on the outer bow") == "60"
  tab.click("Back")
  tab.reload()
  expect tab.value("Place on the inner bow") == "80"
  for _ in 0..2 { tab.click("It ends here") }
  tab.reload()
  expect storm_of(tab) == first_storm and tab.is_visible("Now for the windows")
}

test "a reload comes back to the waiting window, and the report is the one that no reload gives" {
  set_time_limit(400s)
  tab = at_first_window()
  tab.store(:local, "logbook", earlier)
  number = storm_of(tab)
  at_start = tab.stored(:tab, "watch") else panic("nothing was kept")
  var expected = Round(number)
  for window in 0..40 {
    if window == 17 {
      other = at_first_window()
      reply(other, true)
      expect storm_of(other) != number
      other.close()
    }

    if window >= 17 {
      tab.reload()
      tab.press("y")
      expect tab.count(css(".shut")) == 1
      wait(400ms)
      expect_no_hint(tab, number, expected.answers, expected.strength())
      expect_drawn(tab, css(".pane"), Porthole(number, window).pixels(expected.bow()), 16)
    }

    says_yes = (expected.bow() else 0) >= 4 or window == 20
    reply(tab, says_yes)
    expected.answer(says_yes)
  }

  tab.reload()
  wait(400ms)
  report = tab.screen()
  expect logged(tab) == ["No. 8", "No. 7"] and report.contains("You followed it to 60°")
  tab.close()

  unbroken = open_with(at_start, browser: "another")
  for given in expected.answers { reply(unbroken, given.outcome.said_yes) }
  expect unbroken.screen() == report
}

test "a report comes back until another storm is asked for, and is entered in the logbook once" {
  set_time_limit(400s)
  tab = at_first_window()
  _ = play_well(tab)
  report = tab.screen()
  for _ in 0..2 {
    tab.reload()
    wait(400ms)
    expect tab.screen() == report
  }

  tab.click("Another storm")
  tab.reload()
  expect tab.is_visible(opening)
  mark_bows(tab, 80, 60)
  open_first_window(tab)
  _ = play_well(tab)
  expect logged(tab) == ["No. 2", "No. 1"]
}

test "a damaged or impossible watch gives way to a new storm, and the logbook is left whole" {
  tab = open_with(
    each(kept_text("looking", 17).first_bytes(90), kept_text("report", 41), kept_text("report", 39))
  )
  expect tab.is_visible(opening) and storm_of(tab) != 7
  expect tab.stored(:local, "logbook") == earlier
}

test "with the storage full from the start, a watch plays to its report" {
  set_time_limit(200s)
  tab = open_blank_tab()
  tab.set_storage_full(true)
  tab.visit("/")
  mark_bows(tab, 80, 60)
  open_first_window(tab)
  _ = play_well(tab)
  expect tab.texts(css(".verdict")) == ["Sharp sight"]
}

test "if the storage fills partway, a reload doesn't ask an answered window again" {
  tab = open_with(kept_text("looking", 17))
  tab.set_storage_full(true)
  reply(tab, true)
  expect tab.is_visible("Window 19 of 40")
  tab.reload()
  expect tab.is_visible(opening) and storm_of(tab) != 7
}

test "giving up asks first, takes no answer meanwhile, and leaves nothing of the watch" {
  set_time_limit(120s)
  tab = open_with(kept_text("looking", 11))
  tab.click("Give up this watch")
  tab.press("n")
  wait(400ms)
  tab.click("Keep watching")
  expect tab.is_visible("Window 12 of 40")

  tab.set_storage_full(each(false, true))
  tab.click("Give up this watch")
  tab.click("Give up")
  expect tab.is_visible(opening) and storm_of(tab) != 7
  tab.reload()
  expect tab.is_visible(opening) and storm_of(tab) != 7
  expect tab.stored(:local, "logbook") == earlier
}

test "a held Enter doesn't give a watch up, and the keys answer again once the question has gone" {
  tab = open_with(kept_text("looking", 11))
  tab.focus("Give up this watch")
  tab.key_down("enter")
  tab.key_repeat("enter")
  tab.key_up("enter")
  tab.press("escape")
  reply(tab, true)
  expect tab.is_visible("Window 13 of 40")
}

// A browser duplicates a tab by copying what it has kept.
fn duplicate(tab: BrowserTab) -> BrowserTab {
  twin = open_blank_tab()
  twin.store(:tab, "watch", tab.stored(:tab, "watch"))
  twin.visit("/")
  wait(400ms)
  twin
}

test "a duplicated tab goes on with its own copy, and a duplicated report isn't entered again" {
  set_time_limit(200s)
  tab = open_with(kept_text("looking", 38))
  twin = duplicate(tab)
  tab.press("y")
  twin.press("n")
  tab.reload()
  twin.reload()
  wait(400ms)
  expect tab.count(css(".yes")) == 1 and twin.count(css(".yes")) == 0
  tab.press("n")
  twin.press("n")
  expect logged(duplicate(twin)) == ["No. 9", "No. 8", "No. 7"]
}
