// Page tests that a press never lands on a control that it wasn't meant for.
import test_tabs { css, wait }
import ./helpers { open_muted, play, tally }

with test_tabs

test "Enter on Undo goes back through a win, and stays on the level" {
  set_time_limit(120s)
  tab = open_muted()
  play(tab, "----")
  tab.click("Restart")
  play(tab, "--")
  tab.focus("Undo")
  for _ in 0..4 {
    tab.press("enter")
    wait(1s)
  }

  expect tab.texts(css("h2")) == ["First Stretch"] and tally(tab)[0] == "3"
}
