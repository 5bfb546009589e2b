// Page tests of what helps a player to plan.
import test_tabs { css }
import ./testing/helpers { open_level, open_muted, play, status, tally }

with test_tabs

test "each move that's allowed has a preview of where it leads" {
  tab = open_muted()
  open_level(tab, "Special Delivery")
  expect tab.attribute(css(".bend-up > .route"), "points")
    == "0.0,0.0 50.0,-86.6 0.0,-173.2 -100.0,-173.2"
  expect tab.attribute(css(".bend-straight > .route"), "points")
    == "0.0,0.0 100.0,0.0 150.0,-86.6 100.0,-173.2"
  expect tab.attribute(css(".bend-down > .route"), "points")
    == "0.0,0.0 50.0,86.6 150.0,86.6 200.0,0.0"
  expect tab.attribute(css(".preview-end.bend-down .bead"), "transform")
    == "translate(200.0,0.0) scale(0.75)"
  play(tab, "---")
  expect tab.count(css(".preview")) == 2 and tab.count(css(".preview.bend-down")) == 0
}

test "a preview's end and a sketch's numbers are over the caterpillar, and hide none of its joints" {
  tab = open_muted()
  tab.click("The landing")
  expect tab.count(css(".caterpillar ~ * .preview-end")) == 3
  expect tab.texts(css(".caterpillar ~ .numbers text")) == ["4", "3", "2", "1"]

  // Straight ends just where the head is now.
  expect tab.attribute(css(".preview-end.bend-straight .bead"), "transform")
    == "translate(130.0,-279.8) scale(0.75)"
}

test "following the hints from a poor start wins in as many moves as the first one said" {
  tab = open_muted()
  open_level(tab, "Special Delivery")
  play(tab, "---")
  tab.click("Hint")
  expect status(tab) == "Feed Up. The shortest way from here takes 4 moves."
  for _ in 0..4 {
    tab.press("h")
    tab.click(css(".hinted"))
    expect tab.count(css(".hinted")) == 0
  }

  tab.press("h")
  expect status(tab) == "Across in 7 moves, which is 2 over par." and tab.is_disabled("Hint")
}

test "a dead end is pointed out, and Undo leaves it" {
  tab = open_muted()
  open_level(tab, "Tail Chaser")
  play(tab, "---")
  expect status(tab) == "Every move from here is refused. Undo to back out."
  expect tab.count(css(".preview")) == 0
  tab.click("Hint")
  expect status(tab) == "There's no way across from here. Undo to back out."
  tab.click("Undo")
  expect status(tab) == "Hook 1 parcel with the tip, then reach the landing."
}

test "picking a parcel sketches the shapes that reach it, one after another" {
  tab = open_muted()
  open_level(tab, "Special Delivery")
  tab.click("Parcel 1")
  expect tab.texts(css(".plan h3")) == ["Shape 1 of 3"]
  expect tab.attribute(css(".chalk"), "points") == "0.0,0.0 50.0,-86.6 150.0,-86.6 200.0,-173.2"
  expect tab.texts(css(".instruction")) == ["1 already in, and 2 to go."]

  tab.click("Next shape")
  tab.press_in("Parcel 1", "enter")
  expect tab.texts(css(".plan h3")) == ["Shape 3 of 3"]
  expect tab.texts(css(".steps li")) == ["Down", "Straight", "Up"]
  expect tab.texts(css(".numbers text")) == ["3", "2", "1"]
  expect tab.count(css(".outline [transform='translate(100.0,-173.2)'] .bend-down")) == 1
  expect tab.texts(css(".instruction")) == ["Feed these in order. The tip's bend goes in first."]

  tab.click("Next shape")
  expect tab.texts(css(".plan h3")) == ["Shape 1 of 3"] and tally(tab)[0] == "0"
  tab.click("Rub out the sketch")
  expect tab.count(css(".chalk")) == 0
}

test "a sketch follows the moves, goes when its parcel is hooked, and comes back on Undo" {
  tab = open_muted()
  open_level(tab, "Special Delivery")
  tab.click("Parcel 1")
  play(tab, "v")
  expect tab.count(css(".steps .done")) == 2
  expect tab.texts(css(".steps [aria-current]")) == ["Up"]
  play(tab, "^")
  expect tally(tab)[2] == "1 of 1" and tab.count(css(".chalk")) == 0
  tab.click("Undo")
  expect tab.count(css(".chalk")) == 1
}

test "a sketch warns when its bends can't be fed from here" {
  tab = open_muted()
  open_level(tab, "Tail Chaser")
  play(tab, "---")
  tab.click("The landing")
  warning = "This shape can't be made from here. Try another, or Undo."
  expect tab.texts(css(".instruction")) == [warning]
  tab.click("Restart")
  tab.click("Rub out the sketch")
  tab.click("The landing")
  expect tab.texts(css(".steps li")) == ["Straight", "Straight", "Down", "Up", "Straight"]
  play(tab, "--v^-")
  expect tab.texts(css(".instruction")) == ["The span is in this shape now."]
}

test "a sketch doesn't follow the player to another level" {
  tab = open_muted()
  tab.click("The landing")
  expect tab.count(css(".chalk")) == 1
  open_level(tab, "Mind the Mast")
  expect tab.count(css(".chalk")) == 0
}

test "a sketch doesn't count on a win to get its bends past an obstacle" {
  tab = open_muted()
  open_level(tab, "Night Freight")
  play(tab, "^vv--^^---^^-v")
  tab.click("The landing")

  // Feeding the rest of these would win the level part way, and the next bend would be refused.
  order: List<Text> = ["Down", "Up", "Straight", "Straight", "Down", "Up"]
  for _ in 0..20 {
    if tab.texts(css(".steps li")) != order { tab.click("Next shape") }
  }

  expect tab.texts(css(".steps li")) == order
  expect tab.texts(css(".instruction")) == ["It's blocked from here. Feed something else first."]
}
