import test_tabs { css, open_blank_tab, open_tab, wait }

with test_tabs

test "the storm darkens the sky and hides the bows, and then clears completely" {
  tab = open_tab("/")
  tab.set_frame_rate(5)
  wait(1s)
  expect tab.color_at(css(".rain"), 600.0, 300.0).a > 120
  foot = tab.color_at(css(".overcast"), 187.0, 428.0)
  expect (foot.g - foot.r).abs() < 20
  wait(4500ms)
  expect tab.count(css(".rain")) == 0 and tab.count(css(".overcast")) == 0
}

test "starting in the rain clears the sky at once" {
  tab = open_tab("/")
  wait(100ms)
  expect tab.count(css(".rain")) == 1
  tab.click("Follow the bows")
  expect tab.count(css(".rain")) == 0 and tab.count(css(".overcast")) == 0
}

test "someone who has asked for less motion gets no storm" {
  tab = open_blank_tab()
  tab.set_reduced_motion(true)
  tab.visit("/")
  wait(100ms)
  expect tab.count(css(".rain")) == 0 and tab.count(css(".sky")) == 1
}
