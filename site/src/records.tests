expect [4, 5, 6, 7].map(moves => stars_for(moves, 4)) == [3, 2, 2, 1]
expect [5, 6, 8, 9].map(moves => stars_for(moves, 5)) == [3, 2, 2, 1]

test "only a level's best win counts" {
  var records = Records {}
  expect records.stars("Creek", 4) == 0
  for moves in [9, 6, 12] { records.add_win("Creek", moves) }
  expect records.best.get("Creek") == 6
  expect records.stars("Creek", 4) == 2 and records.stars("Gorge", 4) == 0
}
