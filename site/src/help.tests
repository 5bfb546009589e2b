// Page tests of the help.
import test_tabs { css, role }
import ./testing/helpers { build, open_muted, selection }

with test_tabs

test "the help explains a move, and Escape closes it" {
  tab = open_muted()
  tab.click("How to play")
  for hinges in [
    "Up, Straight, Down, Straight",
    "Down, Up, Straight, Down",
    "Up, Down, Up, Straight",
  ] {
    expect tab.is_visible(role(:img, hinges))
  }

  tab.press("escape")
  expect tab.count(css("dialog")) == 0
}

test "the help explains the workshop and its keys, and they do nothing while it's open" {
  tab = open_muted()
  build(tab)
  tab.press_in("Mast at 5, −1", "enter")
  tab.click("How to play")
  expect tab.is_visible("The workshop") and tab.is_visible("Undo a change")
  tab.press("delete")
  tab.press("escape")
  expect selection(tab) == "Mast at 5, −1"
}
