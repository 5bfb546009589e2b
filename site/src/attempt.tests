// Compares an attempt with a plain list of the moves that each Undo would come back to.
import ./levels { levels }
import ./playable { built_in }

type Step = feed(Bend) | undo | restart

fn played(index: Int, moves: [Bend]) -> Game {
  var game = Game.start(levels[index]) else panic("the level can't start")
  for bend in moves { expect game.feed(bend) == :moved }
  game
}

test "after any steps, the game is the one that its moves make" (choice: u8, steps: List<Step>) {
  index = Int(choice) % levels.size
  var attempt = Attempt(built_in[index])
  var moves = List<Bend>(), history = List<List<Bend>>()
  for step in steps {
    match step {
      :feed(bend) => {
        var game = played(index, moves)
        outcome = game.feed(bend)
        expect attempt.feed(bend) == outcome
        if outcome == :moved { history.push(replace(edit moves, moves + [bend])) }
      }
      :undo => {
        expect attempt.undo() == not history.is_empty()
        if history.pop() is some(before) { moves = before }
      }
      :restart => {
        expect attempt.restart() == not moves.is_empty()
        if not moves.is_empty() { history.push(replace(edit moves, [])) }
      }
    }

    expect attempt.game == played(index, moves)
  }
}

test "Undo goes back a thousand steps, and no further" {
  var attempt = Attempt(built_in[0])
  for _ in 0..501 {
    expect attempt.feed(:straight) == :moved and attempt.restart()
  }

  for _ in 0..1000 { expect attempt.undo() }
  expect not attempt.undo() and attempt.game.moves.is_empty()
}

test "saved moves are played up to the first that's refused, and undone one at a time" (
  choice: u8,
  saved: List<Bend>,
) {
  index = Int(choice) % levels.size
  var attempt = Attempt.resumed(built_in[index], saved)
  count = attempt.game.moves.size
  expect attempt.game == played(index, saved[..count])
  if saved.get(count) is some(next) { expect attempt.game.after(next) is none }
  for left in reverse 0..count {
    expect attempt.undo() and attempt.game == played(index, saved[..left])
  }

  expect not attempt.undo()
}
