// A level that can be played. Only this file makes one, so no par is ever taken on trust.
import ./design { Design, key_prefix, unsolved }
import ./game { Game, completes, opening }
import ./level { Level }
import ./levels { levels }
import ./solver { shortest_finish }
import ./span { Bend }
import ./winning { Run, fits }

pub type Origin = built_in(index: Int) | yours(Design)

pub type Playable {
  pub readonly level: Level,
  pub readonly origin: Origin,
  // What its best and its attempt are saved under.
  pub readonly key: Text,
}
  // Its recording completes it, and no win is shorter than its par.
  claim is_shortest_win(@level.recording, @level)

pub spec fn is_shortest_win(moves: [Bend], level: Level) -> Bool {
  fits(level.start, level.obstacles()) and opening(level).is_won_by(moves) and every run: Run {
    if opening(level).is_won_by(run.moves) { moves.size <= run.moves.size }
  }
}

// The build searches each of the fifteen, and stops if a recording isn't a shortest win.
pub const built_in: List<Playable> = List.filled_by(levels.size, index => checked(index))

fn checked(index: Int) -> Playable {
  level = levels[index]
  shortest = shortest_win(level) else panic("that level can't be won")
  if not completes(level, level.recording) or level.par() > shortest.size {
    panic("that recording isn't a shortest win")
  }

  Playable { level, origin: :built_in(index), key: level.name }
}

// None of the fifteen shares a key with a player's level, whatever that's called.
const are_keyed_apart = built_in.all(playable => not playable.key.starts_with(key_prefix))
claim are_keyed_apart

// This is none if the design can't be won.
pub fn solved(design: Design) -> Playable? {
  level = unsolved(design)
  recording = try shortest_win(level)
  Playable { level: Level { ..level, recording }, origin: :yours(design), key: design.layout.key() }
}

fn shortest_win(level: Level) -> List<Bend>? { shortest_finish(try Game.start(level)) }

// Only the fifteen follow on from one another.
pub fn Playable.next(self) -> Playable? {
  :built_in(index) = @origin else return none
  built_in.get(index + 1)
}
