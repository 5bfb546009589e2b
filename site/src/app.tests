import test_tabs { css, role, wait }
import ./testing/helpers { drawn_span, has_bead, open_level, open_muted, play, status, tally }

with test_tabs

test "the page opens on the first level, with its span curled" {
  tab = open_muted()
  expect tab.texts(css("h2")) == ["First Stretch"]
  expect tally(tab) == ["0", "4", "0 of 1"]
  expect drawn_span(tab) == "0.0,0.0 50.0,-86.6 0.0,-173.2 50.0,-259.8 150.0,-259.8"
  expect status(tab) == "Hook 1 parcel with the tip, then reach the landing."
}

test "a move passes each bead one hinge outward, and redraws the span" {
  tab = open_muted()
  play(tab, "-")
  expect drawn_span(tab) == "0.0,0.0 100.0,0.0 150.0,-86.6 100.0,-173.2 150.0,-259.8"
  expect tab.count(css(".caterpillar .bead")) == 4
  expect has_bead(tab, "straight", "0.0,0.0") and has_bead(tab, "up", "100.0,0.0")
  expect has_bead(tab, "up", "150.0,-86.6") and has_bead(tab, "down", "100.0,-173.2")
  expect tally(tab) == ["1", "4", "0 of 1"]
}

test "the tip hooks a parcel" {
  tab = open_muted()
  play(tab, "--")
  expect tally(tab) == ["2", "4", "1 of 1"]
  expect status(tab) == "That's all the parcels. Now rest the tip on the landing."
}

test "a refused move is explained and marked, and isn't counted" {
  tab = open_muted()
  play(tab, "---")
  before = drawn_span(tab)
  play(tab, "v")
  expect status(tab) == "Down is refused: the span would hit the water."
  expect drawn_span(tab) == before and tally(tab)[0] == "3"
  expect tab.attribute(css(".contact"), "transform") == "translate(150.0,259.8)"
  expect tab.attribute(css(".refused-shape"), "points")
    == "0.0,0.0 50.0,86.6 100.0,173.2 150.0,259.8 200.0,346.4"

  play(tab, "^")
  expect status(tab) == "Up is refused: the span would hit the wire."
  expect tab.attribute(css(".contact"), "transform") == "translate(200.0,-346.4)"

  play(tab, "-")
  expect tab.count(css(".contact")) == 0 and tab.count(css(".refused-shape")) == 0
}

test "the mast, the parcel and the landing are drawn where the level has them" {
  tab = open_muted()
  expect tab.attribute(css(".boat"), "transform") == "translate(250.0,86.6)"
  expect tab.attribute(css(".waiting"), "transform") == "translate(200.0,-173.2)"
  expect tab.attribute(css(".landing"), "transform") == "translate(400.0,0.0)"
  expect tab.count(css(".collected")) == 0 and tab.count(css(".landing.open")) == 0
  play(tab, "--")
  expect tab.count(css(".collected")) == 1 and tab.count(css(".landing.open")) == 1
}

test "presses during a swing all count, and the span ends where they put it" {
  tab = open_muted()
  for label in ["Straight", "Straight", "Straight", "Down", "Straight"] {
    tab.click(label)
    wait(150ms)
  }

  across = "0.0,0.0 100.0,0.0 200.0,0.0 300.0,0.0 400.0,0.0"
  expect tally(tab)[0] == "4" and drawn_span(tab) != across
  wait(1s)
  expect drawn_span(tab) == across
}

test "Undo takes back a move, and the parcel that it hooked" {
  tab = open_muted()
  expect tab.is_disabled("Undo")
  play(tab, "-")
  after_one = drawn_span(tab)
  play(tab, "-")
  tab.click("Undo")
  wait(1s)
  expect drawn_span(tab) == after_one and tally(tab) == ["1", "4", "0 of 1"]
  expect tab.count(css(".collected")) == 0
}

test "a refused move isn't a step to undo, and Undo clears its mark" {
  tab = open_muted()
  play(tab, "---v")
  tab.click("Undo")
  expect tally(tab)[0] == "2" and tab.count(css(".contact")) == 0
}

test "Restart can be undone, even if it's pressed twice" {
  tab = open_muted()
  start = drawn_span(tab)
  play(tab, "---")
  reached = drawn_span(tab)
  tab.click("Restart")
  tab.press("r")
  wait(1s)
  expect drawn_span(tab) == start and tally(tab) == ["0", "4", "0 of 1"]
  tab.click("Undo")
  wait(1s)
  expect drawn_span(tab) == reached and tally(tab) == ["3", "4", "1 of 1"]
}

test "the arrow keys feed and undo" {
  tab = open_muted()
  for key in ["left", "down", "up", "right", "right", "left"] { tab.press(key) }
  wait(1s)
  expect tally(tab)[0] == "3"
  expect drawn_span(tab) == "0.0,0.0 100.0,0.0 150.0,-86.6 250.0,-86.6 300.0,-173.2"
}

test "the snail takes each parcel, crosses after a win, and goes back on Undo" {
  tab = open_muted()
  home = "translate(-280.0,88.0) rotate(0.0)"
  expect tab.count(css(".cargo")) == 0
  play(tab, "---")
  expect tab.count(css(".cargo")) == 1 and tab.attribute(css(".snail"), "transform") == home
  play(tab, "-")
  wait(5s)
  expect tab.attribute(css(".snail"), "transform") == "translate(520.0,0.0) rotate(0.0)"
  tab.click("Undo")
  expect tab.attribute(css(".snail"), "transform") == home
  tab.click("Straight")
  expect tab.attribute(css(".snail"), "transform") == home
}

test "the help explains a move, and Escape closes it" {
  tab = open_muted()
  tab.click("How to play")
  for hinges in [
    "Up, Straight, Down, Straight",
    "Down, Up, Straight, Down",
    "Up, Down, Up, Straight",
  ] {
    expect tab.is_visible(role(:img, hinges))
  }

  tab.press("escape")
  expect tab.count(css("dialog")) == 0
}

test "an airship, a rock and a lantern are drawn where the level has them" {
  tab = open_muted()
  open_level(tab, "Night Freight")
  expect tab.attribute(role(:img, "An airship"), "transform") == "translate(200.0,-433.0)"
  expect tab.attribute(role(:img, "A rock"), "transform") == "translate(350.0,86.6)"
  open_level(tab, "Lamplighter")
  expect tab.attribute(role(:img, "A lantern"), "transform") == "translate(250.0,-259.8)"
}

test "a far bank that's above the base is drawn there, and stops the span" {
  tab = open_muted()
  open_level(tab, "Night Freight")
  expect tab.count(css(".stage [transform='translate(550.0,-173.2)'] > .grass")) == 1
  play(tab, "----")
  expect status(tab) == "Straight is refused: the span would hit the bank."
  expect tab.attribute(css(".contact"), "transform") == "translate(550.0,-86.6)"
  expect tally(tab)[0] == "3"
}
