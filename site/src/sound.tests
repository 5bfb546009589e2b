import test_tabs { open_tab }
import ./testing/helpers { play, tally }

with test_tabs

test "a level can be played with the sound on, through a parcel, a refusal and a win" {
  set_time_limit(120s)
  tab = open_tab("/")
  play(tab, "---v-")
  expect tally(tab) == ["4", "4", "1 of 1"]
}

test "muting is remembered" {
  tab = open_tab("/")
  expect tab.attribute("Mute", "aria-pressed") == "false"
  tab.click("Mute")
  tab.reload()
  expect tab.attribute("Mute", "aria-pressed") == "true"
}
