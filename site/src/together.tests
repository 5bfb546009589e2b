// Page tests of links that are opened at the same moment.
import test_tabs { BrowserTab, open_blank_tab }
import ./design { Design }
import ./helpers { Stored, delete, heading, open_muted, pass_on, stored, your_levels }
import ./link { write_link }
import ./samples { first_stretch_with, thing }

with test_tabs

fn friends() -> List<Design> {
  [
    first_stretch_with("Ann", []),
    first_stretch_with("Ben", [thing(:parcel, -1, 3)]),
    first_stretch_with("Cy", [thing(:parcel, -1, 3), thing(:parcel, 0, 2)]),
    first_stretch_with("Di", [thing(:lantern, -5, 3)]),
  ]
}

// A tab that opens this level's link, and sees nothing that's been saved since `seen`.
fn open_apart(design: Design, seen: Stored, browser: Str) -> BrowserTab {
  tab = open_blank_tab(browser)
  pass_on(tab, Map(), seen)
  tab.visit("/#{write_link(design)}")
  tab
}

test "links that load together each open their own level, and every tab lists them all" {
  set_time_limit(120s)
  (designs, seen) = (friends() + [friends()[0]], stored(open_muted()))
  tabs = List.filled_by(5, i => open_apart(designs[i], seen, "tab {i}"))
  for written in tabs.map(tab => stored(tab)) {
    for tab in tabs { pass_on(tab, seen, written) }
  }

  all_four: List<Text> = ["Ann | Par 4", "Ben | Par 7", "Cy | Par 8", "Di | Par 4"]
  for i, tab in tabs {
    expect heading(tab) == designs[i].name and your_levels(tab).sorted() == all_four
    tab.reload()
    expect heading(tab) == designs[i].name and your_levels(tab).sorted() == all_four
  }

  before = stored(tabs[2])
  delete(tabs[2], "Ben")
  for tab in tabs { pass_on(tab, before, stored(tabs[2])) }
  expect tabs.map(tab => heading(tab)) == ["Ann", "First Stretch", "Cy", "Di", "Ann"]
  for tab in tabs {
    tab.reload()
    expect your_levels(tab).sorted() == ["Ann | Par 4", "Cy | Par 8", "Di | Par 4"]
  }
}
