// A slow, plain survey of a level, which the searches are compared with.
import ../contact { first_contact }
import ../game { Game }
import ../span { Bend, Point, Span }

// Every position that a player can get to. `next` has the ones that a move leads to from each.
pub data Survey { games: List<Game>, next: List<List<Int>> }

pub fn survey_of(start: Game) -> Survey {
  var survey = Survey { games: [start], next: [] }
  var places = Map<(List<Bend>, List<Point>), Int>()
  places[(start.span.bends, start.waiting)] = 0
  while survey.next.size < survey.games.size {
    var next = List<Int>()
    for bend in Bend.all {
      game = survey.games[survey.next.size].after(bend) else continue
      place = places.get_or_insert((game.span.bends, game.waiting), survey.games.size)
      if place == survey.games.size { survey.games.push(game) }
      next.push(place)
    }

    survey.next.push(next)
  }

  survey
}

// A position can be won if it's won, or a move leads to one that can be.
pub fn Survey.winnable(self) -> List<Bool> {
  var known = @games.map(game => game.is_won())
  loop {
    wider = List.filled_by(known.size, i => known[i] or @next[i].any(place => known[place]))
    if wider == known { return known }
    known = wider
  }
}

// The fewest moves that win from each position, worked out backward from the ones that are won.
pub fn Survey.distances(self) -> List<Int?> {
  var known: List<Int?> = @games.map(game => if game.is_won() { some(0) } else { none })
  loop {
    wider = List.filled_by(known.size, i => {
      if known[i] is not none { return known[i] }
      @next[i].filter_map(place => known[place]).min().map(moves => moves + 1)
    })

    if wider == known { return known }
    known = wider
  }
}

// The bends of every shape that some run of allowed moves makes, with no heed to winning.
pub fn makeable_from(game: Game) -> Set<List<Bend>> {
  var found = Set.of([game.span.bends])
  var to_visit: List<Span> = [game.span]
  while to_visit.pop() is some(span) {
    for bend in Bend.all {
      next = span.fed(bend)
      if found.has(next.bends) or first_contact(next, game.obstacles) is not none { continue }
      found.add(next.bends)
      to_visit.push(next)
    }
  }

  found
}
