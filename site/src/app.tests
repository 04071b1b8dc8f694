import test_tabs { css, open_tab, wait }
import ./helpers {
  at_first_window, expect_drawn, finish_watch, mark_bows, open_first_window, reply,
  start_another_storm, storm_of,
}
import ./panorama

with test_tabs

test "README.md's example runs as shown" {
  set_time_limit(120s)
  tab = open_tab("/")
  tab.click("Follow the bows")
  tab.click("I can't see it")
  wait(1s)
  tab.click("I can't see it")
  open_first_window(tab)
  finish_watch(tab, [true; 40])
  expect tab.texts(css(".verdict")) == ["Eager guessing"]
  expect tab.texts(css(".figures > div")) == [
    "Faintest color reliably seen Not measured",
    "Sensitivity score 0 of 100",
    "Bows found 20 of 20",
    "Bows imagined 20 in 20 empty windows",
  ]
}

test "the inner bow is drawn, with its green at the middle of the band" {
  tab = open_tab("/")
  wait(100ms)
  color = tab.color_at(css(".sky"), 187.0, 428.0)
  expect color.g > color.r + 50 and color.g > color.b + 50
}

test "the wide sky is the one that was computed, with its bows" {
  set_time_limit(120s)
  tab = open_tab("/")
  tab.click("Follow the bows")
  wait(100ms)
  storm = storm_of(tab)
  expect_drawn(tab, css(".sky"), panorama.with_bows(panorama.plain(storm).bytes, storm), 300)
}

test "each visit gets a storm of its own" {
  tab = open_tab("/")
  first_storm = storm_of(tab)
  tab.reload()
  expect storm_of(tab) != first_storm
}

test "the browser asks before a watch with answers is left" {
  tab = at_first_window()
  for _ in 0..5 { reply(tab, true) }
  tab.reload()
  expect tab.browser_messages() == ["Leave site?"]
}

// How far a watch has got, in order, and whether it holds anything that isn't in the logbook.
table Milestone | is_unsaved: Bool {
  welcome       | false
  unmarked      | false
  one_mark      | true
  briefing      | true
  last_window   | true
  report        | false
  next_storm    | false
}

test "giving up is offered, and leaving is questioned, from the first mark until the last answer" {
  set_time_limit(300s)
  stop = each(Milestone.all)
  tab = open_tab("/")
  for step in Milestone.all[..=Int(stop)] {
    match step {
      :welcome => {}
      :unmarked => tab.click("Follow the bows")
      :one_mark => tab.type("Place on the inner bow", "80")
      :briefing => {
        tab.click("It ends here")
        tab.type("Place on the outer bow", "60")
        tab.click("It ends here")
      }
      :last_window => {
        open_first_window(tab)
        for _ in 0..39 { reply(tab, false) }
      }
      :report => reply(tab, false, is_last: true)
      :next_storm => start_another_storm(tab)
    }
  }

  expect tab.is_visible("Give up this watch") == stop.is_unsaved
  tab.reload()
  expect tab.browser_messages().has("Leave site?") == stop.is_unsaved
}

test "every screen fits a phone" {
  set_time_limit(120s)
  tab = open_tab("/")
  tab.resize(360, 640)
  expect not tab.overflows_horizontally(css("html"))
  mark_bows(tab, 140, 60)
  expect not tab.overflows_horizontally(css("html"))
  open_first_window(tab)
  expect not tab.overflows_horizontally(css("html"))
  expect tab.bounding_box(css(".pane")).width == 288.0
  button = tab.bounding_box("Only cloud")
  expect button.y + button.height <= 640.0

  finish_watch(tab, [false; 40])
  expect tab.is_visible("Too cautious to tell")
  expect not tab.overflows_horizontally(css("html"))
}

test "clicking about at random breaks nothing" {
  set_time_limit(180s)
  tab = open_tab("/")
  tab.set_frame_rate(4)
  tab.run_random_steps(30)
}
