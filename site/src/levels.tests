import ./contact { Kind }
import ./game { Game }

test "each level's recording completes it" {
  level = levels[each(0..levels.size)]
  expect completes(level, level.recording)
}

test "no two levels have the same name" {
  expect Set.of(levels.map(level => level.name)).size == levels.size
}

test "no parcel is under the tip when a level begins, or on top of another" {
  level = levels[each(0..levels.size)]
  game = Game.start(level) else panic("the level can't start")
  expect not level.parcels.has(game.span.tip())
  expect Set.of(level.parcels).size == level.parcels.size
}

fn kind_at(name: Str, x: Int, y: Int) -> Kind? {
  level = levels.first_where(level => level.name == name) else panic("there's no such level")
  level.obstacles()
    .first_where(obstacle => obstacle.covers(at(x, y)))
    .map(obstacle => obstacle.kind)
}

test "the surroundings are solid right up to their edges, and no further" {
  name = "Special Delivery"
  expect kind_at(name, -1, -1) == :bank and kind_at(name, 7, 0) == :bank
  expect kind_at(name, 3, -2) == :water and kind_at(name, 3, 4) == :wire
  expect kind_at(name, -6, 2) == :tower
  for (x, y) in [(0, -1), (-1, 0), (6, 0), (6, -1), (7, 1), (3, 3), (-5, 2)] {
    expect kind_at(name, x, y) is none
  }
}

test "the far bank is level with the landing, whether that's high or low" {
  expect kind_at("Night Freight", 11, 2) == :bank and kind_at("Night Freight", 11, 3) is none
  expect kind_at("Night Freight", 10, 2) is none and kind_at("Night Freight", 10, 1) is none
  expect kind_at("Market Day", 8, -1) == :bank and kind_at("Market Day", 8, 0) is none
}

test "each hazard is as large as its drawing" {
  expect kind_at("Tall Ship", 6, 0) == :mast and kind_at("Tall Ship", 6, -4) == :mast
  for (x, y) in [(6, 1), (5, 0), (7, 0)] { expect kind_at("Tall Ship", x, y) is none }
  expect kind_at("Air Mail", 4, 3) == :airship and kind_at("Air Mail", 7, 3) == :airship
  expect kind_at("Air Mail", 8, 3) is none and kind_at("Air Mail", 5, 2) is none
  expect kind_at("Market Day", 4, -2) == :rock and kind_at("Market Day", 6, -3) == :rock
  expect kind_at("Market Day", 7, -2) is none and kind_at("Market Day", 5, -1) is none
  expect kind_at("Lamplighter", 5, 3) == :lantern and kind_at("Lamplighter", 5, 5) == :lantern
  expect kind_at("Lamplighter", 5, 2) is none and kind_at("Lamplighter", 6, 3) is none
}
