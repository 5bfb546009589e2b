// A level that can be played. Only this file makes one, so no par is ever taken on trust.
import ./design { Design, key_prefix, unsolved }
import ./game { Game, opening }
import ./level { Level }
import ./levels { levels }
import ./solver { shortest_finish }
import ./span { Bend }
import ./winning { Run, fits }

pub type Origin = built_in(index: Int) | yours(Design) | draft

pub type Playable {
  pub readonly level: Level,
  pub readonly origin: Origin,
  // What its best and its attempt are saved under. For a player's level, that's its layout's key.
  pub readonly key: Text,
}
  // A player's level or draft has a recording that completes it, and no win is shorter than its
  // par.
  claim if @origin is :yours(_) | :draft { is_shortest_win(@level.recording, @level) }

spec fn can_be_won(level: Level) -> Bool {
  fits(level.start, level.obstacles()) and opening(level).can_be_won()
}

pub spec fn is_shortest_win(moves: [Bend], level: Level) -> Bool {
  fits(level.start, level.obstacles()) and opening(level).is_won_by(moves) and every run: Run {
    if opening(level).is_won_by(run.moves) { moves.size <= run.moves.size }
  }
}

pub const built_in: List<Playable> = List.filled_by(levels.size, index => {
  Playable { level: levels[index], origin: :built_in(index), key: levels[index].name }
})

// None of the fifteen shares a key with a player's level, whatever that's called.
const are_keyed_apart = built_in.all(playable => not playable.key.starts_with(key_prefix))
claim are_keyed_apart

// This is none if the design can't be won.
pub fn solved(design: Design) -> Playable? {
  claim (result is not none) == can_be_won(unsolved(design))
  claim if result is some(playable) {
    Level { ..playable.level, recording: [] } == unsolved(design)
      and playable.origin == :yours(design)
      and playable.key == design.layout.key()
  }

  level = unsolved(design)
  recording = try shortest_win(level)
  Playable { level: Level { ..level, recording }, origin: :yours(design), key: design.layout.key() }
}

// A draft, to be tried. Its key isn't its layout's, which may be one of the player's levels too.
pub fn for_trying(design: Design) -> Playable? {
  claim (result is not none) == can_be_won(unsolved(design))
  claim if result is some(playable) {
    Level { ..playable.level, recording: [] } == unsolved(design) and playable.origin == :draft
  }

  Playable { ..try solved(design), origin: :draft, key: "draft" }
}

fn shortest_win(level: Level) -> List<Bend>? {
  claim (result is not none) == can_be_won(level)
  claim if result is some(moves) { is_shortest_win(moves, level) }

  shortest_finish(try Game.start(level))
}

// Only the fifteen follow on from one another.
pub fn Playable.next(self) -> Playable? {
  :built_in(index) = @origin else return none
  built_in.get(index + 1)
}
