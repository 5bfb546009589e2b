// The game that's being played, and everything that a player can do to it.
import extra/undo { History }
import ./chalk
import ./chart { Chart }
import ./contact { Contact }
import ./game { Game }
import ./levels { levels }
import ./motion
import ./progress
import ./replay
import ./solver { shortest_finish }
import ./sound
import ./span { Bend }

pub data Refusal { bend: Bend, contact: Contact }

pub type Hint = next(bend: Bend, moves_left: Int) | dead_end

pub var level_index = 0
pub live level = levels[@level_index]
pub live chart = Chart(new_game(@level_index))
var attempt = new_game(0)
var history = History<Game>.new()
pub live can_undo = @history.can_undo()
pub live can_be_won = @chart.can_be_won(@attempt)

// The game that's on the screen.
pub live game = replay.game else @attempt

// The move that was just refused. It stays marked until the player does something else.
pub var refusal: Refusal? = none
pub var hint: Hint? = none

fn new_game(index: Int) -> Game {
  Game.start(levels[index]) else panic("every level is proved to have a recording, so it starts")
}

task resume {
  saved = progress.last_attempt()
  load(levels.find_where(level => level.name == saved.level) else return)
  for bend in saved.moves {
    before = copy @attempt
    if @attempt.feed(bend) != :moved { return }
    @history.record(before)
  }
}

fn clear_marks() {
  @refusal = none
  @hint = none
}

fn load(index: Int) {
  @level_index = index
  @attempt = new_game(index)
  @history.clear()
  clear_marks()
  replay.stop()
  motion.stop()
  chalk.rub_out()
}

pub fn open(index: Int) {
  load(index)
  progress.keep_attempt(@level, [])
}

pub fn feed(bend: Bend) {
  before = copy @attempt
  match @attempt.feed(bend) {
    :moved => {
      clear_marks()
      motion.feed(before.span, bend)
      sound.move(bend, before, @attempt)
      @history.record(before)
      if @attempt.is_won() { progress.add_win(@level, @attempt.moves.size) }
      progress.keep_attempt(@level, @attempt.moves)
    }
    :refused(contact) => {
      clear_marks()
      @refusal = Refusal { bend, contact }
      motion.recoil(before.span, bend)
      sound.bump()
    }
    :already_won => {}
  }
}

pub fn undo() {
  before = copy @attempt
  if not @history.undo(edit @attempt) { return }
  clear_marks()
  progress.keep_attempt(@level, @attempt.moves)
  match before.moves.last() {
    some(bend) => motion.withdraw(before.span, @attempt.span, bend)
    none => motion.reshape(before.span, @attempt.span)
  }
}

// Undo brings back the attempt, in case this was a slip.
pub fn restart() {
  clear_marks()
  if @attempt.moves.is_empty() { return }
  before = replace(edit @attempt, new_game(@level_index))
  motion.reshape(before.span, @attempt.span)
  @history.record(before)
  progress.keep_attempt(@level, [])
}

pub fn ask_for_hint() {
  clear_marks()
  match shortest_finish(@attempt) {
    some(moves) => @hint = moves.first().map(bend => Hint.next(bend, moves.size))
    none => @hint = :dead_end
  }
}

pub fn watch_recording() {
  clear_marks()
  start = new_game(@level_index)
  motion.reshape(@game.span, start.span)
  replay.play(start, @level.recording)
}

pub fn stop_watching() {
  motion.reshape(@game.span, @attempt.span)
  replay.stop()
}
