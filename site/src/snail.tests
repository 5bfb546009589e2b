// Page tests of the snail.
import test_tabs { css, wait }
import ./testing/helpers { open_muted, play }

with test_tabs

test "the snail takes each parcel, crosses after a win, and goes back on Undo" {
  tab = open_muted()
  home = "translate(-280.0,88.0) rotate(0.0)"
  expect tab.count(css(".cargo")) == 0
  play(tab, "---")
  expect tab.count(css(".cargo")) == 1 and tab.attribute(css(".snail"), "transform") == home
  play(tab, "-")
  wait(5s)
  expect tab.attribute(css(".snail"), "transform") == "translate(520.0,0.0) rotate(0.0)"
  tab.click("Undo")
  expect tab.attribute(css(".snail"), "transform") == home
  tab.click("Straight")
  expect tab.attribute(css(".snail"), "transform") == home
}
