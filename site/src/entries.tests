// Page tests of each level's own entry: links that load at the same moment, damage, and no room.
import random
import test_tabs { BrowserTab, open_blank_tab }
import ./design { Design, Proposal }
import ./testing/helpers {
  build, heading, open_level, open_link, open_muted, play, press_delete, save_as, tally,
  your_levels,
}
import ./testing/samples { detour, first_stretch_with, thing }
import ./testing/saved { Stored, each_form, open_with, pass_on, stored }

with test_tabs

fn friends() -> List<Design> {
  [
    first_stretch_with("Ann", []),
    first_stretch_with("Ben", [thing(:parcel, -1, 3)]),
    first_stretch_with("Cy", [thing(:parcel, -1, 3), thing(:parcel, 0, 2)]),
    first_stretch_with("Di", [thing(:lantern, -5, 3)]),
  ]
}

// A tab that opens this level's link, and sees nothing that's been saved since `seen`.
fn open_apart(design: Design, seen: Stored, browser: Str) -> BrowserTab {
  tab = open_blank_tab(browser)
  pass_on(tab, Map(), seen)
  open_link(tab, design)
  tab
}

test "links that load together each open their own level, and every tab lists them all" {
  set_time_limit(120s)
  (designs, seen) = (friends() + [friends()[0]], stored(open_muted()))
  tabs = List.filled_by(5, i => open_apart(designs[i], seen, "tab {i}"))
  for written in tabs.map(tab => stored(tab)) {
    for tab in tabs { pass_on(tab, seen, written) }
  }

  all_four: List<Text> = ["Ann | Par 4", "Ben | Par 7", "Cy | Par 8", "Di | Par 4"]
  for i, tab in tabs {
    expect heading(tab) == designs[i].name and your_levels(tab).sorted() == all_four
    tab.reload()
    expect heading(tab) == designs[i].name and your_levels(tab).sorted() == all_four
  }

  before = stored(tabs[2])
  press_delete(tabs[2], "Ben")
  for tab in tabs { pass_on(tab, before, stored(tabs[2])) }
  expect tabs.map(tab => heading(tab)) == ["Ann", "First Stretch", "Cy", "Di", "Ann"]
  for tab in tabs {
    tab.reload()
    expect your_levels(tab).sorted() == ["Ann | Par 4", "Cy | Par 8", "Di | Par 4"]
  }
}

fn names(tab: BrowserTab) -> List<Text> {
  your_levels(tab).map(line => Text(line.cut_text(" | ").0))
}

test "a level stays, in its place, until it's deleted, whatever links load at the same moment" {
  set_time_limit(5m)
  designs = friends()
  var rng = random.new(u64(each(0..6)))

  // The name of each of those levels that's listed. Some were saved by an older page.
  var model = Map.of(designs[..rng.below(3)], design => (design.layout, design.name))
  home = open_with(:older_list, designs[..model.size])
  for round in 0..6 {
    (seen, listed) = (stored(home), names(home))

    // The player deletes or renames one level, while links to the others load.
    handled = designs[rng.below(4)].layout
    if copy model.get(handled) is some(name) {
      if rng.below(3) > 0 {
        press_delete(home, name)
        _ = model.swap_remove(handled)
      } else {
        open_level(home, name)
        build(home)
        save_as(home, "{name}+")
        model[handled] = "{name}+"
      }
    }

    var writes: List<Stored> = [stored(home)]
    for design in designs {
      if design.layout == handled or rng.below(2) == 0 { continue }
      linked: Design = Proposal { ..design, name: "{design.name} {round}" }
      tab = open_apart(linked, seen, linked.name)
      expect heading(tab) == model.get_or_insert(linked.layout, linked.name)
      writes.push(stored(tab))
      tab.close()
    }

    rng.shuffle(edit writes)
    for written in writes { pass_on(home, seen, written) }
    if rng.below(2) == 0 { home.reload() }
    now = names(home)
    expect now.sorted() == model.values().sorted()
    kept = now.map(name => name.replace("+", ""))
    earlier = listed.map(name => name.replace("+", "")).filter(name => kept.has(name))
    expect kept[..earlier.size] == earlier
  }
}

test "a damaged entry costs no other level, and its link mends it" {
  (tab, other) = (open_muted(), first_stretch_with("Other", []))
  for design in [detour(), other] { open_link(tab, design) }
  damaged = each(Text("oops"), tab.stored(:local, other.layout.key()) else panic("it isn't saved"))
  tab.store(:local, detour().layout.key(), damaged)
  expect your_levels(tab) == ["Other | Par 4"]
  open_link(tab, detour())
  expect your_levels(tab) == ["Other | Par 4", "Detour | Par 7"]
}

test "a level that there's no room for can be played, and is saved once another is deleted" {
  tab = open_muted()
  open_link(tab, first_stretch_with("Other", []))
  tab.set_storage_full(true)
  open_link(tab, detour())
  expect tab.is_visible("This level couldn't be saved on this device.")
  play(tab, "-")
  expect heading(tab) == "Detour" and tally(tab)[0] == "1"
  tab.set_storage_full(false)
  press_delete(tab, "Other")
  tab.reload()
  expect your_levels(tab).size == 1 and your_levels(tab)[0].starts_with("Detour")
}

test "a new name that there was no room for doesn't bring back a level that another tab deletes" {
  tab = open_with(each_form(), [detour()])
  open_link(tab, detour())
  build(tab)
  tab.type("Name", "Long Way")
  tab.set_storage_full(true)
  tab.click("Save")
  expect heading(tab) == "Long Way"
  tab.set_storage_full(false)
  press_delete(open_muted(), "Detour")
  open_link(tab, first_stretch_with("Other", []))
  expect your_levels(tab) == ["Other | Par 4"]
}

test "levels that there was no room for keep their order, and are saved with the next" {
  tab = open_muted()
  tab.set_storage_full(true)
  open_link(tab, detour())
  expect tab.is_visible("This level couldn't be saved on this device.")
  open_link(tab, first_stretch_with("Ann", []))
  expect your_levels(tab) == ["Detour | Par 7", "Ann | Par 4"]
  tab.set_storage_full(false)
  open_link(tab, first_stretch_with("Di", [thing(:lantern, -5, 3)]))
  tab.reload()
  expect your_levels(tab) == ["Detour | Par 7", "Ann | Par 4", "Di | Par 4"]
}
