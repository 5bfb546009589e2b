// Page tests of the previews of each move.
import test_tabs { css }
import ./testing/helpers { open_level, open_muted, play }

with test_tabs

test "each move that's allowed has a preview of where it leads" {
  tab = open_muted()
  open_level(tab, "Special Delivery")
  expect tab.attribute(css(".bend-up > .route"), "points")
    == "0.0,0.0 50.0,-86.6 0.0,-173.2 -100.0,-173.2"
  expect tab.attribute(css(".bend-straight > .route"), "points")
    == "0.0,0.0 100.0,0.0 150.0,-86.6 100.0,-173.2"
  expect tab.attribute(css(".bend-down > .route"), "points")
    == "0.0,0.0 50.0,86.6 150.0,86.6 200.0,0.0"
  expect tab.attribute(css(".preview-end.bend-down .bead"), "transform")
    == "translate(200.0,0.0) scale(0.75)"
  play(tab, "---")
  expect tab.count(css(".preview")) == 2 and tab.count(css(".preview.bend-down")) == 0
}

test "a preview's end and a sketch's numbers are over the caterpillar, and hide none of its joints" {
  tab = open_muted()
  tab.click("The landing")
  expect tab.count(css(".caterpillar ~ * .preview-end")) == 3
  expect tab.texts(css(".caterpillar ~ .numbers text")) == ["4", "3", "2", "1"]

  // Straight ends just where the head is now.
  expect tab.attribute(css(".preview-end.bend-straight .bead"), "transform")
    == "translate(130.0,-279.8) scale(0.75)"
}
