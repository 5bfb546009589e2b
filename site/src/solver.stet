// Finds the shortest way to finish a game, for hints.
import ./game { Game }
import ./span { Bend, Point }
import ./winning { Position, Run, ends_in_a_win, leads_to, one_move_further }

part proofs/solver

// The fewest further moves that win, or none if the game can no longer be won.
pub fn shortest_finish(game: Game) -> List<Bend>? {
  claim if result is some(finish) { game.position().is_won_by(finish) }
  claim (result is not none) == game.position().can_be_won()
  claim every run: Run {
    if game.position().is_won_by(run.moves) {
      result is some(finish) and finish.size <= run.moves.size
    }
  }

  // The games are in the order that they were found, and every move has been tried from the first
  // `done` of them.
  var reached: List<Game> = [game]
  var seen = Set<(List<Bend>, List<Point>)>()
  var done = 0
  while done < reached.size {
    invariant is_search(game, reached, seen, done)

    from = copy reached[done]
    if from.is_won() {
      prove every run: Run {
        if game.position().is_won_by(run.moves) {
          from.moves.size <= game.moves.size + run.moves.size
        }
      } by {
        no_shorter_win(reached, done, 0, run.moves)
      }

      proof ends_in_a_win(game.position(), from.moves[game.moves.size..], from.position())
      return from.moves[game.moves.size..]
    }

    for tried, bend in Bend.all {
      invariant is_search(game, reached, seen, done)
        and done < reached.size
        and reached[done] == from
      invariant every earlier in Bend.all[..tried] { has_move(reached, from, earlier) }

      next = from.after(bend) else continue
      position = (next.span.bends, next.waiting)
      if seen.has(position) { continue }
      proof goes_on(game, from, bend, next)
      seen.add(position)
      reached.push(next)
    }

    done += 1
  }

  prove every run: Run { not game.position().is_won_by(run.moves) } by {
    no_shorter_win(reached, done, 0, run.moves)
  }

  none
}
