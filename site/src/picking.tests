// Page tests that a key in the workshop acts on the thing that the page shows it would.
import random
import test_tabs { BrowserTab, css }
import ./testing/devices { open_each_device }
import ./testing/helpers { build, complaint, open_muted, pieces, selection }

with test_tabs

// The places of First Stretch's pieces, places that they overlap, and an empty one.
const places = [(5, -1), (5, -2), (4, 2), (4, 3), (8, 0), (3, -1), (1, 1)]

fn expect_key_to_reach_only(tab: BrowserTab, meant: Str, key: Str) {
  var others = pieces(tab)
  before = copy others
  tab.press(key)
  at = others.find(meant) else {
    expect pieces(tab) == before and selection(tab) == "Nothing picked"
    return
  }

  _ = others.remove(at)
  if complaint(tab) != "" {
    expect pieces(tab) == before and selection(tab) == meant
  } else if key == "delete" {
    expect pieces(tab).sorted() == others.sorted()
  } else {
    expect selection(tab) != meant and pieces(tab).sorted() == (others + [selection(tab)]).sorted()
  }
}

test "a key acts on the thing that's picked or was tabbed to, and on nothing if there's none" {
  set_time_limit(5m)
  hand = open_each_device()
  tab = hand.tab
  tab.set_reduced_motion(true)
  other = open_muted()
  for one in [tab, other] { build(one) }
  var rng = random.new(u64(each(0..3))), has_tabbed = false
  for _ in 0..20 {
    (from, to) = (places[rng.below(places.size)], places[rng.below(places.size)])
    match rng.below(5) {
      0 => {
        tab.press(["tab", "shift+tab"][rng.below(2)])
        has_tabbed = true
      }
      way => {
        if way <= 2 {
          tab.click("Add {["parcel", "rock", "lantern"][rng.below(3)]}")
        }

        if way == 4 { hand.drag(from, to) } else if way >= 2 { hand.tap(from.0, from.1) }
        has_tabbed = false
      }
    }

    // Each of these may leave nothing picked.
    match rng.below(8) {
      0 => tab.press("escape")
      1 => tab.press("control+z")
      2 => other.press_in(css(".board > :nth-child(1 of .handle)"), ["delete", "up"][rng.below(2)])
      else => {}
    }

    meant = if has_tabbed and tab.count(css(".handle:focus")) == 1 {
      tab.name_of(css(".handle:focus"))
    } else {
      selection(tab)
    }

    expect_key_to_reach_only(tab, meant, ["delete", "delete", "up", "left"][rng.below(4)])
  }
}

test "a thing that another tab removes is no longer picked" {
  (first, second) = (open_muted(), open_muted())
  build(first)
  first.click("Add rock")
  build(second)
  second.press_in("Rock at 3, −1", "delete")
  first.press("up")
  expect first.is_disabled("Move up") and first.count(css(".hazard")) == 1
}
