// Whatever came before it, a key in the workshop acts on the thing that the page shows it would.
import random
import test_tabs { BrowserTab, css, open_blank_tab }
import ./helpers { build, complaint, open_muted, pieces, selection }
import ./span { Point }
import ./spot { spot_of }

with test_tabs

// The places of First Stretch's pieces, places that they overlap, and an empty one.
const places = [(5, -1), (5, -2), (4, 2), (4, 3), (8, 0), (3, -1), (1, 1)]

// Presses the picture at one place, and lets go at the same or another.
fn stroke(tab: BrowserTab, is_finger: Bool, from: (Int, Int), to: (Int, Int)) {
  (start, end) = (spot_of(Point { x: from.0, y: from.1 }), spot_of(Point { x: to.0, y: to.1 }))
  if is_finger {
    tab.finger_down(css(".board"), start.x, start.y)
    if to != from { tab.finger_move(css(".board"), end.x, end.y) }
    tab.finger_up()
  } else {
    tab.point_at(css(".board"), start.x, start.y)
    tab.pointer_down()
    tab.point_at(css(".board"), end.x, end.y)
    tab.pointer_up()
  }
}

fn expect_key_to_reach_only(tab: BrowserTab, meant: Str, key: Str) {
  var others = pieces(tab)
  before = copy others
  tab.press(key)
  at = others.find(meant) else {
    expect pieces(tab) == before and selection(tab) == "Nothing picked"
    return
  }

  _ = others.remove(at)
  if complaint(tab) != "" {
    expect pieces(tab) == before and selection(tab) == meant
  } else if key == "delete" {
    expect pieces(tab).sorted() == others.sorted()
  } else {
    expect selection(tab) != meant and pieces(tab).sorted() == (others + [selection(tab)]).sorted()
  }
}

test "a key acts on the thing that's picked or was tabbed to, and on nothing if there's none" {
  set_time_limit(5m)
  is_finger = each(true, false)
  tab = open_blank_tab()
  if is_finger { tab.add_touch_screen() }
  tab.visit("/")
  tab.set_reduced_motion(true)
  other = open_muted()
  for one in [tab, other] { build(one) }
  var rng = random.new(u64(each(0..3))), has_tabbed = false
  for _ in 0..20 {
    (from, to) = (places[rng.below(places.size)], places[rng.below(places.size)])
    match rng.below(5) {
      0 => {
        tab.press(["tab", "shift+tab"][rng.below(2)])
        has_tabbed = true
      }
      way => {
        if way <= 2 {
          tab.click("Add {["parcel", "rock", "lantern"][rng.below(3)]}")
        }

        if way >= 2 {
          stroke(tab, is_finger, from, if way == 4 { to } else { from })
        }

        has_tabbed = false
      }
    }

    // Each of these may leave nothing picked.
    match rng.below(8) {
      0 => tab.press("escape")
      1 => tab.press("control+z")
      2 => other.press_in(css(".board > :nth-child(1 of .handle)"), ["delete", "up"][rng.below(2)])
      else => {}
    }

    meant = if has_tabbed and tab.count(css(".handle:focus")) == 1 {
      tab.name_of(css(".handle:focus"))
    } else {
      selection(tab)
    }

    expect_key_to_reach_only(tab, meant, ["delete", "delete", "up", "left"][rng.below(4)])
  }
}
