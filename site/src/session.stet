// The game that's being played, and everything that a player can do to it.
import extra/undo { History }
import ./contact { Contact }
import ./game { Game }
import ./levels { levels }
import ./motion
import ./progress
import ./span { Bend }

pub data Refusal { bend: Bend, contact: Contact }

pub var level_index = 0
pub live level = levels[@level_index]
pub var game = new_game(0)
var history = History<Game>.new()
pub live can_undo = @history.can_undo()

// The move that was just refused. It stays marked until the player does something else.
pub var refusal: Refusal? = none

fn new_game(index: Int) -> Game {
  Game.start(levels[index]) else panic("every level is proved to have a recording, so it starts")
}

task resume {
  attempt = progress.last_attempt()
  load(levels.find_where(level => level.name == attempt.level) else return)
  for bend in attempt.moves {
    before = copy @game
    if @game.feed(bend) != :moved { return }
    @history.record(before)
  }
}

fn load(index: Int) {
  @level_index = index
  @game = new_game(index)
  @history.clear()
  @refusal = none
  motion.stop()
}

pub fn open(index: Int) {
  load(index)
  progress.keep_attempt(@level, [])
}

pub fn feed(bend: Bend) {
  before = copy @game
  match @game.feed(bend) {
    :moved => {
      @refusal = none
      motion.feed(before.span, bend)
      @history.record(before)
      if @game.is_won() { progress.add_win(@level, @game.moves.size) }
      progress.keep_attempt(@level, @game.moves)
    }
    :refused(contact) => {
      @refusal = Refusal { bend, contact }
      motion.recoil(before.span, bend)
    }
    :already_won => {}
  }
}

pub fn undo() {
  before = copy @game
  if not @history.undo(edit @game) { return }
  @refusal = none
  progress.keep_attempt(@level, @game.moves)
  match before.moves.last() {
    some(bend) => motion.withdraw(before.span, @game.span, bend)
    none => motion.reshape(before.span, @game.span)
  }
}

// Undo brings back the attempt, in case this was a slip.
pub fn restart() {
  @refusal = none
  if @game.moves.is_empty() { return }
  before = replace(edit @game, new_game(@level_index))
  motion.reshape(before.span, @game.span)
  @history.record(before)
  progress.keep_attempt(@level, [])
}
