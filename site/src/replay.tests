import test_tabs { css, wait }
import ./testing/helpers { drawn_span, open_level, open_muted, play, tally }

with test_tabs

test "the recording crosses, earns nothing, and leaves the attempt as it was" {
  tab = open_muted()
  open_level(tab, "Special Delivery")
  play(tab, "v")
  before = drawn_span(tab)
  tab.click("Watch")
  expect tab.texts(css(".steps li")) == ["Straight", "Up", "Straight", "Straight", "Straight"]
  wait(2500ms)
  expect tally(tab)[0] == "2" and tab.count(css(".steps .done")) == 2
  expect tab.attribute(css(".steps li:nth-child(3)"), "aria-current") == "step"
  wait(5s)
  expect tally(tab) == ["5", "5", "1 of 1"]
  expect drawn_span(tab) == "0.0,0.0 100.0,0.0 200.0,0.0 300.0,0.0"

  tab.click("Back to my attempt")
  wait(1s)
  expect drawn_span(tab) == before and tally(tab) == ["1", "5", "0 of 1"]
  tab.click("Levels")
  expect tab.texts(css(".total")) == ["0 of 45 stars"]
}

test "keys can't change the attempt while the recording plays" {
  tab = open_muted()
  play(tab, "--")
  for key in ["w", "right", "left", "left", "r", "h", "w"] { tab.press(key) }
  wait(5s)
  expect tally(tab)[0] == "2"
}

test "changing level stops the recording" {
  tab = open_muted()
  tab.click("Watch")
  wait(1200ms)
  open_level(tab, "Special Delivery")
  wait(5s)
  expect tally(tab) == ["0", "5", "0 of 1"] and tab.is_visible("Watch")
}

test "a sketch is put away during the recording" {
  tab = open_muted()
  tab.click("The landing")
  tab.click("Watch")
  expect tab.count(css(".chalk")) == 0
  tab.click("Back to my attempt")
  expect tab.count(css(".chalk")) == 1
}
