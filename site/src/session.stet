// The game that's being played, and everything that a player can do to it.
import extra/undo { History }
import ./chalk
import ./contact { Contact }
import ./game { Game }
import ./levels { levels }
import ./motion
import ./progress
import ./solver { shortest_finish }
import ./span { Bend }

pub data Refusal { bend: Bend, contact: Contact }

pub type Hint = next(bend: Bend, moves_left: Int) | dead_end

pub var level_index = 0
pub live level = levels[@level_index]
pub var game = new_game(0)
var history = History<Game>.new()
pub live can_undo = @history.can_undo()

// The move that was just refused. It stays marked until the player does something else.
pub var refusal: Refusal? = none
pub var hint: Hint? = none

pub fn new_game(index: Int) -> Game {
  Game.start(levels[index]) else panic("every level is proved to have a recording, so it starts")
}

task resume {
  attempt = progress.last_attempt()
  load(levels.find_where(level => level.name == attempt.level) else return)
  for bend in attempt.moves {
    before = copy @game
    if @game.feed(bend) != :moved { return }
    @history.record(before)
  }
}

fn clear_marks() {
  @refusal = none
  @hint = none
}

fn load(index: Int) {
  @level_index = index
  @game = new_game(index)
  @history.clear()
  clear_marks()
  motion.stop()
  chalk.rub_out()
}

pub fn open(index: Int) {
  load(index)
  progress.keep_attempt(@level, [])
}

pub fn feed(bend: Bend) {
  before = copy @game
  match @game.feed(bend) {
    :moved => {
      clear_marks()
      motion.feed(before.span, bend)
      @history.record(before)
      if @game.is_won() { progress.add_win(@level, @game.moves.size) }
      progress.keep_attempt(@level, @game.moves)
    }
    :refused(contact) => {
      clear_marks()
      @refusal = Refusal { bend, contact }
      motion.recoil(before.span, bend)
    }
    :already_won => {}
  }
}

pub fn undo() {
  before = copy @game
  if not @history.undo(edit @game) { return }
  clear_marks()
  progress.keep_attempt(@level, @game.moves)
  match before.moves.last() {
    some(bend) => motion.withdraw(before.span, @game.span, bend)
    none => motion.reshape(before.span, @game.span)
  }
}

// Undo brings back the attempt, in case this was a slip.
pub fn restart() {
  clear_marks()
  if @game.moves.is_empty() { return }
  before = replace(edit @game, new_game(@level_index))
  motion.reshape(before.span, @game.span)
  @history.record(before)
  progress.keep_attempt(@level, [])
}

pub fn ask_for_hint() {
  clear_marks()
  match shortest_finish(@game) {
    some(moves) => @hint = moves.first().map(bend => Hint.next(bend, moves.size))
    none => @hint = :dead_end
  }
}
