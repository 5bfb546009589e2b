// The player's place on each level, and where a level opens.
import json { Json, RawJson }
import ./attempt { Attempt, moves_decide_the_game, undoes_each_move }
import ./game { Game, opening }
import ./playable { Playable }
import ./span { Bend }
import ./winning { are_all_allowed, leads_to, one_move_further }

// The moves of each level's saved attempt, by the level's key.
pub data Places { moves: Map<Text, List<Bend>> = Map() }
pub Places is Json { is_saved = true }

// An attempt that can't be read is left out, and doesn't take the others with it.
pub fn read_places(text: Str) -> Places? {
  var places = Places {}
  for key, saved in (try json.try_decode<UnreadPlaces>(text)).moves {
    places.moves[key] = json.try_decode<List<Bend>>(saved.text()) else continue
  }

  places
}

data UnreadPlaces { moves: Map<Text, RawJson> = Map() }
UnreadPlaces is Json

pub fn Places.keep(edit self, key: Str, moves: [Bend]) {
  claim @moves.get(key) == moves
  claim every other: Text { other == key or @moves.get(other) == (old @moves).get(other) }

  @moves[key] = moves
}

pub fn Places.forget(edit self, key: Str) {
  claim every other: Text {
    @moves.get(other) == if other == key { none } else { (old @moves).get(other) }
  }

  _ = @moves.swap_remove(key)
}

// The saved moves as far as the rules allow them, or none of them if they win.
pub fn Places.opening_moves(self, playable: Playable) -> List<Bend> {
  spec allowed = opening(playable.level).allowed_part(@moves.get(playable.key) else [])
  claim result == if opening(playable.level).is_won_by(allowed) { [] } else { allowed }
  claim opening(playable.level).allowed_part(result) == result

  saved = @moves.get(playable.key) else return []
  var game =
    Game.start(playable.level) else panic("every level is proved to have a recording, so it starts")
  for done, bend in saved {
    invariant game.moves + game.position().allowed_part(saved[done..]) == allowed

    spec before = game
    if game.feed(bend) != :moved { break }
    proof one_move_further(opening(playable.level), before.moves, before.position(), bend)
  }

  proof are_all_allowed(opening(playable.level), game.moves, game.position())
  if game.is_won() { [] } else { game.moves }
}

pub fn Places.open(self, playable: Playable) -> Attempt {
  claim result.playable == playable and result.sketch is none
  claim result.game.moves == @opening_moves(playable)
  claim undoes_each_move(result.earlier, result.game.moves)

  // Coming back finds the game that was left, with every move and parcel, unless it was won.
  claim every left: Attempt {
    if left.playable == playable and @moves.get(playable.key) == left.game.moves {
      if left.game.is_won() { result.game.moves.is_empty() } else { result.game == left.game }
    }
  }

  opened = Attempt.resumed(playable, @opening_moves(playable))
  prove every left: Attempt {
    if left.playable == playable and @moves.get(playable.key) == left.game.moves {
      if left.game.is_won() { opened.game.moves.is_empty() } else { opened.game == left.game }
    }
  } by {
    are_all_allowed(left.start.position(), left.game.moves, left.game.position())
    if not left.game.is_won() { moves_decide_the_game(opened, left) }
  }

  opened
}
