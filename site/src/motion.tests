// Page tests of what happens while the span swings.
import test_tabs { wait }
import ./testing/helpers { drawn_span, open_level, open_muted, tally }

with test_tabs

test "presses during a swing all count, and the span ends where they put it" {
  tab = open_muted()
  for label in ["Straight", "Straight", "Straight", "Down", "Straight"] {
    tab.click(label)
    wait(150ms)
  }

  across = "0.0,0.0 100.0,0.0 200.0,0.0 300.0,0.0 400.0,0.0"
  expect tally(tab)[0] == "4" and drawn_span(tab) != across
  wait(1s)
  expect drawn_span(tab) == across
}

test "changing level in the middle of a swing shows the new span at once" {
  tab = open_muted()
  tab.click("Straight")
  open_level(tab, "Special Delivery")
  expect drawn_span(tab) == "0.0,0.0 50.0,-86.6 0.0,-173.2 50.0,-259.8"
}
