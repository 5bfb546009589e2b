import ./game { Game }

test "each level's recording completes it" {
  level = levels[each(0..levels.size)]
  expect completes(level, level.recording)
}

test "no two levels have the same name" {
  expect Set.of(levels.map(level => level.name)).size == levels.size
}

test "no parcel is under the tip when a level begins, or on top of another" {
  level = levels[each(0..levels.size)]
  game = Game.start(level) else panic("the level can't start")
  expect not level.parcels.has(game.span.tip())
  expect Set.of(level.parcels).size == level.parcels.size
}
