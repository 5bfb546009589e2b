// Compares the chart with a plain survey of the game, at every position of every level.
import ./levels { levels }

// Every position that a player can get to. `next` has the ones that a move leads to from each.
data Survey { games: List<Game>, next: List<List<Int>> }

fn survey_of(start: Game) -> Survey {
  var survey = Survey { games: [start], next: [] }
  var places = Map<(List<Bend>, List<Point>), Int>()
  places[(start.span.bends, start.waiting)] = 0
  while survey.next.size < survey.games.size {
    var next = List<Int>()
    for bend in Bend.all {
      game = survey.games[survey.next.size].after(bend) else continue
      place = places.get_or_insert((game.span.bends, game.waiting), survey.games.size)
      if place == survey.games.size { survey.games.push(game) }
      next.push(place)
    }

    survey.next.push(next)
  }

  survey
}

// A position can be won if it's won, or a move leads to one that can be.
fn Survey.winnable(self) -> List<Bool> {
  var known = @games.map(game => game.is_won())
  loop {
    wider = List.filled_by(known.size, i => known[i] or @next[i].any(place => known[place]))
    if wider == known { return known }
    known = wider
  }
}

test "the chart knows whether the level can be won, from every position" {
  start = Game.start(levels[each(0..levels.size)]) else panic("the level can't start")
  (chart, survey) = (Chart(start), survey_of(start))
  for i, is_winnable in survey.winnable() {
    expect chart.can_be_won(survey.games[i]) == is_winnable
  }
}
