import test_tabs { css, wait }
import ./helpers { at_first_window, color_in, color_on_page, play_well, storm_of }

with test_tabs

test "the boost brings out each bow's faint end and nothing past it, beside the marks" {
  set_time_limit(120s)
  tab = at_first_window()
  _ = play_well(tab)
  storm = storm_of(tab)
  plain = panorama.plain(storm).bytes
  wait(1s)

  for bow, mark in Map.of([(arcs.Bow.inner, 80), (arcs.Bow.outer, 60)], pair => pair) {
    arc = Arc(storm, bow)
    faint = arcs.point_at(F64(arc.last_place_with(3.0)), bow.radius)
    (x, y) = (faint.x.round().to_int_clamped(), faint.y.round().to_int_clamped())
    green = color_in(plain, width, x, y)[1]
    expect 2 <= color_on_page(tab, css(".sky"), x, y)[1] - green <= 4
    expect color_on_page(tab, css(".stage .boosted"), x, y)[1] - green >= 40

    past = arcs.point_at(F64(arc.end + 2), bow.radius)
    (past_x, past_y) = (past.x.to_int_clamped(), past.y.to_int_clamped())
    expect color_on_page(tab, css(".stage .boosted"), past_x, past_y)
      == color_in(plain, width, past_x, past_y)

    expect tab.attribute(css(".end-{bow.name}"), "transform") == stage.placement(bow, arc.end)
    expect tab.attribute(css(".marker-{bow.name}"), "transform") == stage.placement(bow, mark)
    expect tab.texts(css(".findings div"))[Int(bow)]
      == "The {bow.label} {findings.about_mark(arc, mark)} {findings.against_windows(arc, mark, 40)}"
  }

  tab.type("Contrast boost", "0")
  expect tab.attribute(css(".stage .boosted"), "style") == "opacity: 0;"
}
