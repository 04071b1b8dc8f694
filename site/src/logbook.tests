import test_tabs { css, role }
import ./helpers {
  color_answers, earlier_logbook, kept_usual, logged, mark_bows, open_first_window, open_kept, play,
  play_well, reply,
}
import ./scoring { Assessment }

test "the first watch is stored as No. 1, and its report shows no logbook" with test_tabs {
  set_time_limit(120s)
  tab = open_kept(kept_usual("looking", [false; 39]))
  reply(tab, false, is_last: true)
  expect tab.stored(:local, "logbook")
    == `{"entries":[{"number":1,"verdict":"cautious","score":0,"imagined":0}]}`
  expect tab.is_visible("Your windows") and not tab.screen().contains("Your logbook")
}

test "a finished watch is listed once, above the earlier ones, and is saved" with test_tabs {
  set_time_limit(120s)
  tab = open_kept(none, logbook: earlier_logbook)
  mark_bows(tab, 80, 60)
  open_first_window(tab)
  _ = play(tab, (_, _) => false)
  tab.press("n")
  expect tab.texts(css("tbody tr"))
    == ["No. 8 Too cautious to tell – 0 0", "No. 7 Sharp sight 3.2 1 66"]

  saved = json.decode<Book>(tab.stored(:local, "logbook") else panic("nothing was saved"))
  expect saved.entries.map(entry => entry.number) == [8, 7]
}

test "a watch that another tab finishes meanwhile is kept, even if this tab never heard of it"
    with test_tabs {
  set_time_limit(120s)
  tab = open_kept(none, logbook: "not a logbook")
  mark_bows(tab, 80, 60)
  open_first_window(tab)
  tab.store(:local, "logbook", earlier_logbook, is_heard: false)
  _ = play_well(tab)
  expect tab.texts(css("tbody tr")) == ["No. 8 Sharp sight 4.0 1 61", "No. 7 Sharp sight 3.2 1 66"]
}

const of_both_kinds = `{"entries":[`
  + `{"number":9,"verdict":"steady","limit":120,"score":37,"imagined":0},`
  + `{"number":8,"colors":{"headline":{"lost_first":"blue"},"red":40,"green":30,"blue":60}},`
  + `{"number":7,"verdict":"sharp","limit":32,"score":66,"imagined":1}]}`

test "sorting by a figure puts a color watch last, and changes nothing that's stored"
    with test_tabs {
  set_time_limit(120s)
  tab = open_kept(kept_usual("report", [false; 40]), logbook: of_both_kinds)
  expect tab.is_visible("Your logbook")
  for (column, order) in [
    ("Faintest color", [7, 9, 8]),
    ("Faintest color", [9, 7, 8]),
    ("Score", [9, 7, 8]),
    ("Score", [7, 9, 8]),
  ] {
    tab.click(role(:button, column))
    expect logged(tab) == order.map(number => "No. {number}")
  }

  expect tab.is_visible("Verdict") and tab.count(role(:button, "Verdict")) == 0
  expect tab.stored(:local, "logbook") == of_both_kinds
}

test "a full logbook drops its oldest entry" {
  tally = scoring.Tally { found: 15, missed: 5, imagined: 2, dismissed: 18 }
  var full = Book {}
  for _ in 0..14 {
    full.add(:usual(Assessment { tally, limit: 60, score: 48, verdict: :steady }))
  }

  expect full.entries.size == 12 and full.entries[11].number == 3
  expect full.entries[0]
    == Entry { number: 14, verdict: :steady, limit: 60, score: 48, imagined: 2 }
}

test "both kinds of watch share the numbers and the 12 places, and read back as they were saved" {
  colors = comparison.compare(7, color_answers(7, [4, 3, 25]))
  var mixed = json.decode<Book>(earlier_logbook)
  for _ in 0..6 {
    mixed.add(:usual(colors.red))
    mixed.add(:colors(colors))
  }

  expect mixed.entries.map(entry => entry.number) == List.filled_by(12, i => 19 - i)
  expect mixed.entries[0].verdict_cell() == "You lose blue first"
  expect mixed.entries[0].limits_cell() == "Red 4.0, green 3.0, blue –"
  expect json.decode<Book>(json.encode(mixed)) == mixed
}

test "a line that's of neither kind isn't read" {
  expect json.try_decode<Book>(earlier_logbook.replace(`"verdict":"sharp",`, "")) is none
}
