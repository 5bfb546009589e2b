import ./game { completes }
import ./levels { levels }
import ./span { written }
import ./testing/survey { survey_of }

fn played(index: Int, moves: Literal) -> Game {
  var game = Game.start(levels[index]) else panic("the level can't start")
  for bend in written(moves) { expect game.feed(bend) == :moved }
  game
}

test "no level can be completed in fewer moves than its par" {
  set_time_limit(120s)
  index = each(0..levels.size)
  finish = shortest_finish(played(index, "")) else panic("the level can't be won")
  expect completes(levels[index], finish)
  expect finish.size == levels[index].par()
}

// This tries every position, except on Last Post, which has 8,251 and gets one in twenty.
test "all through every level, a finish wins, and is as short as a plain survey says" {
  set_time_limit(120s)
  survey = survey_of(played(each(0..levels.size), ""))
  distances = survey.distances()
  step = if survey.games.size < 2000 { 1 } else { 20 }
  for i in 0..survey.games.size by step {
    var game = copy survey.games[i]
    finish = shortest_finish(game)
    expect finish.map(moves => moves.size) == distances[i]
    for bend in finish else [] { expect game.feed(bend) == :moved }
    expect game.is_won() == (finish is not none)
  }
}

test "the moves that have been made aren't part of the finish" {
  expect shortest_finish(played(0, "-")) == some(written("---"))
  expect shortest_finish(played(0, "----")) == some([])
}

test "a span with every move refused has no finish" {
  expect shortest_finish(played(5, "--")) is not none
  expect shortest_finish(played(5, "---")) is none
}
