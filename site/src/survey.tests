// A slow, plain survey of a level, which the searches are compared with.
import ./game { Game }
import ./span { Bend, Point }

// Every position that a player can get to. `next` has the ones that a move leads to from each.
pub data Survey { games: List<Game>, next: List<List<Int>> }

pub fn survey_of(start: Game) -> Survey {
  var survey = Survey { games: [start], next: [] }
  var places = Map<(List<Bend>, List<Point>), Int>()
  places[(start.span.bends, start.waiting)] = 0
  while survey.next.size < survey.games.size {
    var next = List<Int>()
    for bend in Bend.all {
      game = survey.games[survey.next.size].after(bend) else continue
      place = places.get_or_insert((game.span.bends, game.waiting), survey.games.size)
      if place == survey.games.size { survey.games.push(game) }
      next.push(place)
    }

    survey.next.push(next)
  }

  survey
}

// A position can be won if it's won, or a move leads to one that can be.
pub fn Survey.winnable(self) -> List<Bool> {
  var known = @games.map(game => game.is_won())
  loop {
    wider = List.filled_by(known.size, i => known[i] or @next[i].any(place => known[place]))
    if wider == known { return known }
    known = wider
  }
}
