// The player's place on each level, and where a level opens.
import json { Json, RawJson }
import ./attempt { Attempt, moves_decide_the_game, undoes_each_move }
import ./game { Game, opening }
import ./level { Level }
import ./levels { levels }
import ./span { Bend }
import ./winning { are_all_allowed, leads_to, one_move_further }

// The moves of each level's saved attempt, by the level's name.
pub data Places { moves: Map<Text, List<Bend>> = Map() }
pub Places is Json { is_saved = true }

// An attempt that can't be read is left out, and doesn't take the others with it.
pub fn read_places(text: Str) -> Places? {
  var places = Places {}
  for name, saved in (try json.try_decode<UnreadPlaces>(text)).moves {
    places.moves[name] = json.try_decode<List<Bend>>(saved.text()) else continue
  }

  places
}

data UnreadPlaces { moves: Map<Text, RawJson> = Map() }
UnreadPlaces is Json

pub fn Places.keep(edit self, name: Str, moves: [Bend]) {
  claim @moves.get(name) == moves
  claim every other: Text {
    other == name or @moves.get(other) == (old @moves).get(other)
  }

  @moves[name] = moves
}

// The saved moves as far as the rules allow them, or none of them if they win.
pub fn Places.opening_moves(self, level: Level) -> List<Bend> {
  spec allowed = opening(level).allowed_part(@moves.get(level.name) else [])
  claim result == if opening(level).is_won_by(allowed) { [] } else { allowed }
  claim opening(level).allowed_part(result) == result

  saved = @moves.get(level.name) else return []
  var game = Game.start(level) else panic("every level is proved to have a recording, so it starts")
  for done, bend in saved {
    invariant game.moves + game.position().allowed_part(saved[done..]) == allowed

    spec before = game
    if game.feed(bend) != :moved { break }
    proof one_move_further(opening(level), before.moves, before.position(), bend)
  }

  proof are_all_allowed(opening(level), game.moves, game.position())
  if game.is_won() { [] } else { game.moves }
}

pub fn Places.open(self, level_index: Int) -> Attempt {
  claim result.level_index == level_index and result.sketch is none
  claim result.game.moves == @opening_moves(levels[level_index])
  claim undoes_each_move(result.earlier, result.game.moves)

  // Coming back finds the game that was left, with every move and parcel, unless it was won.
  claim every left: Attempt {
    if left.level_index == level_index and @moves.get(levels[level_index].name) == left.game.moves {
      if left.game.is_won() { result.game.moves.is_empty() } else { result.game == left.game }
    }
  }

  opened = Attempt.resumed(level_index, @opening_moves(levels[level_index]))
  prove every left: Attempt {
    if left.level_index == level_index and @moves.get(levels[level_index].name) == left.game.moves {
      if left.game.is_won() { opened.game.moves.is_empty() } else { opened.game == left.game }
    }
  } by {
    are_all_allowed(left.start.position(), left.game.moves, left.game.position())
    if not left.game.is_won() { moves_decide_the_game(opened, left) }
  }

  opened
}
