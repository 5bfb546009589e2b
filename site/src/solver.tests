import ./game { completes }
import ./levels { levels }
import ./span { written }

fn played(index: Int, moves: Literal) -> Game {
  var game = Game.start(levels[index]) else panic("the level can't start")
  for bend in written(moves) { expect game.feed(bend) == :moved }
  game
}

test "no level can be completed in fewer moves than its par" {
  set_time_limit(120s)
  index = each(0..levels.size)
  finish = shortest_finish(played(index, "")) else panic("the level can't be won")
  expect completes(levels[index], finish)
  expect finish.size == levels[index].par()
}

test "the moves that have been made aren't part of the finish" {
  expect shortest_finish(played(0, "-")) == some(written("---"))
  expect shortest_finish(played(0, "----")) == some([])
}

test "a span with every move refused has no finish" {
  expect shortest_finish(played(5, "--")) is not none
  expect shortest_finish(played(5, "---")) is none
}
