import ./design { unsolved }
import ./levels { levels }
import ./testing/samples { random_design }

test "every shape that the span can rest in is inside the picture" {
  built = List.filled_by(60, seed => unsolved(random_design(u64(seed), most_hinges: 7)))
  level = (levels + built)[each(0..levels.size + built.size)]
  numbers = frame_of(level).view_box().words().list().filter_map(word => word.to_float())
  [left, top, width, height] = numbers else panic("the box has another form")

  // The head is the widest part, and no joint can get further right than a straight span's tip.
  margin = 30.0
  expect 100.0 * F64(level.start.size) + margin < left + width
  expect left < column(tower_edge) - margin
  expect top < row(level.wire_row) - margin and row(level.water_row) + margin < top + height
}
