import test_tabs { css }
import ./design { unsolved }
import ./levels { levels }
import ./testing/helpers { open_level, open_muted, play, status, tally }
import ./testing/samples { random_design }

test "every shape that the span can rest in is inside the picture" {
  built = List.filled_by(60, seed => unsolved(random_design(u64(seed), most_hinges: 7)))
  level = (levels + built)[each(0..levels.size + built.size)]
  numbers = frame_of(level).view_box().words().list().filter_map(word => word.to_float())
  [left, top, width, height] = numbers else panic("the box has another form")

  // The head is the widest part, and no joint can get further right than a straight span's tip.
  margin = 30.0
  expect 100.0 * F64(level.start.size) + margin < left + width
  expect left < column(tower_edge) - margin
  expect top < row(level.wire_row) - margin and row(level.water_row) + margin < top + height
}

test "the mast, the parcel and the landing are drawn where the level has them" with test_tabs {
  tab = open_muted()
  expect tab.attribute(css(".boat"), "transform") == "translate(250.0,86.6)"
  expect tab.attribute(css(".waiting"), "transform") == "translate(200.0,-173.2)"
  expect tab.attribute(css(".landing"), "transform") == "translate(400.0,0.0)"
  expect tab.count(css(".collected")) == 0 and tab.count(css(".landing.open")) == 0
  play(tab, "--")
  expect tab.count(css(".collected")) == 1 and tab.count(css(".landing.open")) == 1
}

test "a far bank that's above the base is drawn there, and stops the span" with test_tabs {
  tab = open_muted()
  open_level(tab, "Night Freight")
  expect tab.count(css(".stage [transform='translate(550.0,-173.2)'] > .grass")) == 1
  play(tab, "----")
  expect status(tab) == "Straight is refused: the span would hit the bank."
  expect tab.attribute(css(".contact"), "transform") == "translate(550.0,-86.6)"
  expect tally(tab)[0] == "3"
}
