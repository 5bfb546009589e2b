// Why the search in solver.stet finds a shortest finish.
part of solver

// Whether the moves that `later` has made since `game` do lead from the one to the other.
spec fn follows(game: Game, later: Game) -> Bool {
  later.obstacles == game.obstacles
    and later.landing == game.landing
    and later.moves.size >= game.moves.size
    and leads_to(game.position(), later.moves[game.moves.size..], later.position())
}

proof fn goes_on(game: Game, from: Game, bend: Bend, next: Game) {
  require follows(game, from) and from.position().allows(bend)
  require next.position() == from.position().after(bend) and next.moves == from.moves + [bend]
  claim follows(game, next)

  one_move_further(game.position(), from.moves[game.moves.size..], from.position(), bend)
}

spec fn is_in_order(games: [Game]) -> Bool {
  every j in 0..games.size {
    every i in 0..j { games[i].moves.size <= games[j].moves.size }
  }
}

// If the move is allowed, its position has been found, by a way that's no longer.
spec fn has_move(games: [Game], from: Game, bend: Bend) -> Bool {
  if from.position().allows(bend) {
    any found in games {
      found.position() == from.position().after(bend) and found.moves.size <= from.moves.size + 1
    }
  }
}

spec fn is_explored(games: [Game], from: Game) -> Bool {
  not from.position().is_won() and every bend: Bend { has_move(games, from, bend) }
}

// What holds all through the search. The games that are in line differ by one move at most.
spec fn is_search(
  game: Game,
  reached: [Game],
  seen: Set<(List<Bend>, List<Point>)>,
  done: Int,
) -> Bool {
  0 <= done <= reached.size
    and reached.first() == game
    and is_in_order(reached)
    and (every found in reached { follows(game, found) })
    and (every key in seen {
      any found in reached { (found.span.bends, found.waiting) == key }
    })
    and (every i in 0..done { is_explored(reached, reached[i]) })
    and (done == reached.size
      or every found in reached { found.moves.size <= reached[done].moves.size + 1 })
}

// None of the explored games is won, so a way to win has to leave them, and can't do that sooner
// than the next game in line.
proof fn no_shorter_win(games: [Game], done: Int, at: Int, moves: [Bend]) {
  require 0 <= done <= games.size and 0 <= at < games.size and is_in_order(games)
  require every i in 0..done { is_explored(games, games[i]) }
  require games[at].position().is_won_by(moves)
  claim done < games.size and games[done].moves.size <= games[at].moves.size + moves.size

  if at < done and moves.first() is some(bend) {
    if games.find_where(
      found => found.position() == games[at].position().after(bend)
        and found.moves.size <= games[at].moves.size + 1
    ) is some(next) {
      no_shorter_win(games, done, next, moves[1..])
    }
  }
}
