// Page tests of links that are opened at the same moment.
import random
import test_tabs { BrowserTab, open_blank_tab }
import ./design { Design, Proposal }
import ./testing/helpers { build, heading, open_level, open_link, open_muted, press_delete, save_as, your_levels }
import ./testing/samples { first_stretch_with, thing }
import ./testing/saved { Stored, open_with, pass_on, stored }

with test_tabs

fn friends() -> List<Design> {
  [
    first_stretch_with("Ann", []),
    first_stretch_with("Ben", [thing(:parcel, -1, 3)]),
    first_stretch_with("Cy", [thing(:parcel, -1, 3), thing(:parcel, 0, 2)]),
    first_stretch_with("Di", [thing(:lantern, -5, 3)]),
  ]
}

// A tab that opens this level's link, and sees nothing that's been saved since `seen`.
fn open_apart(design: Design, seen: Stored, browser: Str) -> BrowserTab {
  tab = open_blank_tab(browser)
  pass_on(tab, Map(), seen)
  open_link(tab, design)
  tab
}

test "links that load together each open their own level, and every tab lists them all" {
  set_time_limit(120s)
  (designs, seen) = (friends() + [friends()[0]], stored(open_muted()))
  tabs = List.filled_by(5, i => open_apart(designs[i], seen, "tab {i}"))
  for written in tabs.map(tab => stored(tab)) {
    for tab in tabs { pass_on(tab, seen, written) }
  }

  all_four: List<Text> = ["Ann | Par 4", "Ben | Par 7", "Cy | Par 8", "Di | Par 4"]
  for i, tab in tabs {
    expect heading(tab) == designs[i].name and your_levels(tab).sorted() == all_four
    tab.reload()
    expect heading(tab) == designs[i].name and your_levels(tab).sorted() == all_four
  }

  before = stored(tabs[2])
  press_delete(tabs[2], "Ben")
  for tab in tabs { pass_on(tab, before, stored(tabs[2])) }
  expect tabs.map(tab => heading(tab)) == ["Ann", "First Stretch", "Cy", "Di", "Ann"]
  for tab in tabs {
    tab.reload()
    expect your_levels(tab).sorted() == ["Ann | Par 4", "Cy | Par 8", "Di | Par 4"]
  }
}

fn names(tab: BrowserTab) -> List<Text> {
  your_levels(tab).map(line => Text(line.cut_text(" | ").0))
}

test "a level stays, in its place, until it's deleted, whatever links load at the same moment" {
  set_time_limit(5m)
  designs = friends()
  var rng = random.new(u64(each(0..6)))

  // The name of each of those levels that's listed. Some were saved by an older page.
  var model = Map.of(designs[..rng.below(3)], design => (design.layout, design.name))
  home = open_with(:older_list, designs[..model.size])
  for round in 0..6 {
    (seen, listed) = (stored(home), names(home))

    // The player deletes or renames one level, while links to the others load.
    handled = designs[rng.below(4)].layout
    if copy model.get(handled) is some(name) {
      if rng.below(3) > 0 {
        press_delete(home, name)
        _ = model.swap_remove(handled)
      } else {
        open_level(home, name)
        build(home)
        save_as(home, "{name}+")
        model[handled] = "{name}+"
      }
    }

    var writes: List<Stored> = [stored(home)]
    for design in designs {
      if design.layout == handled or rng.below(2) == 0 { continue }
      linked: Design = Proposal { ..design, name: "{design.name} {round}" }
      tab = open_apart(linked, seen, linked.name)
      expect heading(tab) == model.get_or_insert(linked.layout, linked.name)
      writes.push(stored(tab))
      tab.close()
    }

    rng.shuffle(edit writes)
    for written in writes { pass_on(home, seen, written) }
    if rng.below(2) == 0 { home.reload() }
    now = names(home)
    expect now.sorted() == model.values().sorted()
    kept = now.map(name => name.replace("+", ""))
    earlier = listed.map(name => name.replace("+", "")).filter(name => kept.has(name))
    expect kept[..earlier.size] == earlier
  }
}
