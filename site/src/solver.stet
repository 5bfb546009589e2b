// Finds the shortest way to finish a game, for hints.
import ./game { Game }
import ./span { Bend, Point }

// The fewest further moves that win, or none if the game can no longer be won.
pub fn shortest_finish(game: Game) -> List<Bend>? {
  var seen = Set<(List<Bend>, List<Point>)>()
  var queue = Deque<Game>()
  queue.push_back(game)
  while queue.pop_front() is some(reached) {
    if reached.is_won() { return reached.moves[game.moves.size..] }
    for bend in Bend.all {
      next = reached.after(bend) else continue
      position = (next.span.bends, next.waiting)
      if seen.has(position) { continue }
      seen.add(position)
      queue.push_back(next)
    }
  }

  none
}
