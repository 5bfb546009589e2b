// Page tests of what helps a player to plan.
import test_tabs { css, open_tab, wait }
import ./helpers { open_level, play, status, tally }

with test_tabs

test "each move that's allowed has a preview of where it leads" {
  tab = open_tab("/")
  open_level(tab, "Special Delivery")
  expect tab.attribute(css(".bend-up > .route"), "points")
    == "0.0,0.0 50.0,-86.6 0.0,-173.2 -100.0,-173.2"
  expect tab.attribute(css(".bend-straight > .route"), "points")
    == "0.0,0.0 100.0,0.0 150.0,-86.6 100.0,-173.2"
  expect tab.attribute(css(".bend-down > .route"), "points")
    == "0.0,0.0 50.0,86.6 150.0,86.6 200.0,0.0"
  play(tab, "---")
  expect tab.count(css(".preview")) == 2 and tab.count(css(".preview.bend-down")) == 0
}

test "following the hints from a poor start wins in as many moves as the first one said" {
  tab = open_tab("/")
  open_level(tab, "Special Delivery")
  play(tab, "---")
  tab.click("Hint")
  expect status(tab) == "Feed Up. The shortest way from here takes 4 moves."
  for _ in 0..4 {
    tab.press("h")
    tab.click(css(".hinted"))
    expect tab.count(css(".hinted")) == 0
  }

  tab.press("h")
  expect status(tab) == "Across in 7 moves, which is 2 over par." and tab.is_disabled("Hint")
}

test "a dead end is pointed out, and Undo leaves it" {
  tab = open_tab("/")
  open_level(tab, "Tail Chaser")
  play(tab, "---")
  expect status(tab) == "Every move from here is refused. Undo to back out."
  expect tab.count(css(".preview")) == 0
  tab.click("Hint")
  expect status(tab) == "There's no way across from here. Undo to back out."
  tab.click("Undo")
  expect status(tab) == "Hook 1 parcel with the tip, then reach the landing."
}
