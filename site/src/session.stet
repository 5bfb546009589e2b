// The game that's being played, and everything that a player can do to it.
import ./attempt { Attempt }
import ./contact { Contact }
import ./motion
import ./playable { Playable, built_in }
import ./progress
import ./replay
import ./solver { shortest_finish }
import ./sound
import ./span { Bend, Point }
import ./trying
import ./yours

pub data Refusal { bend: Bend, contact: Contact }

pub type Hint = next(bend: Bend, moves_left: Int) | dead_end

// The open level's attempt, or a try that's in its place.
pub var attempt = Attempt(built_in[0])
pub live playable = @attempt.playable
pub live is_trying = @attempt.is_try()
pub live level = yours.latest_level(@playable)
pub live best = if @is_trying { none } else { progress.best(@playable) }
pub live can_undo = not @attempt.earlier.is_empty()
pub live can_be_won = @attempt.can_be_won()
pub live picked = @attempt.sketch
pub live recipe = @attempt.recipe()

// The game that's on the screen.
pub live game = replay.game else @attempt.game

// The move that was just refused. It stays marked until the player does something else.
pub var refusal: Refusal? = none
pub var hint: Hint? = none

task resume {
  saved = progress.take_up_attempt()
  match built_in.first_where(one => one.key == saved.level) else yours.with_key(saved.level) {
    some(found) => load(Attempt.resumed(found, saved.moves))
    // With no bookmark to go by, the page is on the first level, which may have its own attempt.
    // A deleted level's bookmark is replaced, in case the level comes back.
    none => if saved.level != "" or progress.moves_in(built_in[0]) > 0 { open(built_in[0]) }
  }
}

// It may have been deleted in this tab, or in another.
task leave_deleted_level {
  run while yours.is_deleted(trying.waiting?.playable else @playable)

  open(built_in[0])
}

fn clear_marks() {
  @refusal = none
  @hint = none
}

pub fn load(take opened: Attempt) {
  @attempt = opened
  clear_marks()
  replay.stop()
  motion.stop()
}

pub fn open(chosen: Playable) {
  opened = progress.open(chosen)
  if @is_trying { trying.open_behind(opened) } else { load(opened) }
}

// These two are given the attempt, and ask that whether it's a try. The prover can then see that no
// try is saved, though reading the storage again may change any var.
fn keep_moves(played: Attempt) {
  if played.is_try() { return trying.keep_moves(played.game.moves) }
  if not yours.is_deleted_in_storage(played.playable) { progress.keep_attempt(played) }
}

fn keep_win(played: Attempt) {
  if played.is_try() or not played.game.is_won() { return }
  if not yours.is_deleted_in_storage(played.playable) { progress.add_win(played) }
}

pub fn feed(bend: Bend) {
  before = copy @attempt.game
  match @attempt.feed(bend) {
    :moved => {
      clear_marks()
      motion.feed(before.span, bend)
      sound.move(bend, before, @attempt.game)
      keep_win(@attempt)
      keep_moves(@attempt)
    }
    :refused(contact) => {
      clear_marks()
      @refusal = Refusal { bend, contact }
      motion.recoil(before.span, bend)
      sound.bump()
    }
    :already_won => {}
  }
}

pub fn undo() {
  before = copy @attempt.game
  if not @attempt.undo() { return }
  clear_marks()
  keep_moves(@attempt)
  match before.moves.last() {
    some(bend) => motion.withdraw(before.span, @attempt.game.span, bend)
    none => motion.reshape(before.span, @attempt.game.span)
  }
}

pub fn restart() {
  clear_marks()
  before = copy @attempt.game.span
  if not @attempt.restart() { return }
  motion.reshape(before, @attempt.game.span)
  keep_moves(@attempt)
}

pub fn ask_for_hint() {
  clear_marks()
  match shortest_finish(@attempt.game) {
    some(moves) => @hint = moves.first().map(bend => Hint.next(bend, moves.size))
    none => @hint = :dead_end
  }
}

pub fn pick(target: Point) { @attempt.pick(target) }
pub fn rub_out() { @attempt.rub_out() }

pub fn watch_recording() {
  clear_marks()
  motion.reshape(@game.span, @attempt.start.span)
  replay.play(@attempt.start, @level.recording)
}

pub fn stop_watching() {
  motion.reshape(@game.span, @attempt.game.span)
  replay.stop()
}
