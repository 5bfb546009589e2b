// A player's best results, and the stars that they earn.
import json { Json }

pub const most_stars = 3

// Two stars allow half as many moves again as par.
pub fn two_star_limit(par: Size) -> Int { par + (par + 1) / 2 }

pub fn stars_for(moves: Int, par: Size) -> Int {
  claim 1 <= result <= most_stars
  claim (result == most_stars) == (moves <= par)
  claim (result >= 2) == (2 * moves <= 3 * par + 1)

  if moves <= par { 3 } else if moves <= two_star_limit(par) { 2 } else { 1 }
}

pub proof fn fewer_moves_never_lose_a_star(fewer: Int, more: Int, par: Size) {
  require fewer <= more
  claim stars_for(fewer, par) >= stars_for(more, par)
}

// The fewest moves in which each level has been won, by the level's key.
pub data Records { best: Map<Text, Int> = Map() }
pub Records is Json

pub fn Records.add_win(edit self, key: Str, moves: Int) {
  claim @best.get(key) == min(moves, old @best.get(key) else moves)
  claim every other, fewest in old @best { other == key or @best.get(other) == fewest }
  claim every other, _ in @best { other == key or (old @best).has(other) }

  @best[key] = min(moves, @best.get(key) else moves)
}

pub fn Records.stars(self, key: Str, par: Size) -> Int {
  claim result == if @best.get(key) is some(fewest) { stars_for(fewest, par) } else { 0 }

  stars_for(@best.get(key) else return 0, par)
}

pub fn Records.forget(edit self, key: Str) {
  claim every other: Text {
    @best.get(other) == if other == key { none } else { (old @best).get(other) }
  }

  _ = @best.swap_remove(key)
}
