// One attempt at a level. Only this file can change a Game, so no handler can break its rules.
import ./contact { Contact, Obstacle, first_contact, is_clear, is_real }
import ./level { Level }
import ./span { Bend, Point, Span }
import ./winning { Position, fits, fits_if_clear, reaches_its_tip, shifted }

pub type Outcome = moved | refused(Contact) | already_won

pub type Game {
  pub readonly obstacles: List<Obstacle>,
  pub readonly landing: Point,
  pub readonly span: Span,
  // The parcels that are still to be collected.
  pub readonly waiting: List<Point>,
  pub readonly moves: List<Bend>,
}
  // The span never rests on itself or on an obstacle.
  claim is_clear(@span, @obstacles)

pub spec fn Game.position(self) -> Position {
  Position { bends: @span.bends, waiting: @waiting, obstacles: @obstacles, landing: @landing }
}

pub spec fn opening(level: Level) -> Position {
  Position {
    bends: level.start,
    waiting: level.parcels,
    obstacles: level.obstacles(),
    landing: level.landing,
  }
}

// This is none if the level begins with its span touching something.
pub fn Game.start(level: Level) -> Game? {
  claim (result is not none) == fits(level.start, level.obstacles())
  claim if result is some(game) {
    game.span.bends == level.start
      and game.obstacles == level.obstacles()
      and game.landing == level.landing
      and game.waiting == level.parcels
      and game.moves.is_empty()
  }

  (span, obstacles) = (Span(level.start), level.obstacles())
  proof fits_if_clear(span, obstacles)
  if first_contact(span, obstacles) is not none { return none }
  Game { obstacles, landing: level.landing, span, waiting: level.parcels, moves: [] }
}

pub fn Game.is_won(self) -> Bool {
  claim result == @position().is_won()

  proof reaches_its_tip(@span)
  @waiting.is_empty() and @span.tip() == @landing
}

pub fn Game.feed(edit self, bend: Bend) -> Outcome {
  spec before = old self
  spec tried = before.span.fed(bend)

  // A move is made exactly when the game is still on and its resting shape is clear.
  claim (result is :moved) == (not before.is_won() and is_clear(tried, @obstacles))
  claim (result is :already_won) == before.is_won()
  claim if result is :refused(contact) { is_real(contact, tried, @obstacles) }
  claim if result is not :moved { identical(self, before) }

  // Every hinge then holds exactly the bend that its inner neighbor held before.
  claim if result is :moved {
    @span.bends.size == before.span.bends.size
      and @span.bends[0] == bend
      and (every hinge in 1..@span.bends.size {
        @span.bends[hinge] == before.span.bends[hinge - 1]
      })
  }

  // It counts as one move, and collects only a parcel that's at the tip.
  claim if result is :moved { @moves == before.moves + [bend] }
  claim if result is :moved {
    @waiting == before.waiting.filter(parcel => parcel != @span.tip())
  }

  claim @obstacles == before.obstacles and @landing == before.landing

  // It's a move as winning.stet has them.
  claim (result is :moved) == before.position().allows(bend)
  claim if result is :moved { @position() == before.position().after(bend) }

  if @is_won() { return :already_won }
  span = @span.fed(bend)
  prove span.bends == shifted(@span.bends, bend)
  proof fits_if_clear(span, @obstacles)
  proof reaches_its_tip(span)
  if first_contact(span, @obstacles) is some(contact) { return :refused(contact) }
  @waiting = @waiting.filter(parcel => parcel != span.tip())
  @span = span
  @moves.push(bend)
  :moved
}

// The game as it would be after a move, or none if the move can't be made.
pub fn Game.after(self, bend: Bend) -> Game? {
  claim (result is not none) == @position().allows(bend)
  claim if result is some(next) {
    next.position() == @position().after(bend) and next.moves == @moves + [bend]
  }

  var next = copy self
  if next.feed(bend) is :moved { next } else { none }
}

pub fn Game.is_stuck(self) -> Bool {
  claim result == (not @is_won() and every bend: Bend { not @position().allows(bend) })

  not @is_won() and Bend.all.all(bend => @after(bend) is none)
}

// Whether these moves win the level, with none of them refused and none left over.
pub fn completes(level: Level, moves: [Bend]) -> Bool {
  claim result == (fits(level.start, level.obstacles()) and opening(level).is_won_by(moves))

  var game = Game.start(level) else return false
  for done, bend in moves {
    invariant game.position().is_won_by(moves[done..]) == opening(level).is_won_by(moves)

    if game.feed(bend) is not :moved { return false }
  }

  game.is_won()
}
