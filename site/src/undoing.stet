// The steps that the workshop's Undo can take back. They belong to this tab, and aren't saved.
import extra/undo { History }
import ./changes { Piece }
import ./design { Design }

var history = History<Design>.new()
pub live has_steps = @history.can_undo()

// Changes of one kind in a row are one step. A thing that has just been added is being placed,
// until it's first moved.
pub type Streak = typing | placing(Piece) | moving(Piece)
var streak: Streak? = none

pub live is_typing = @streak == :typing
pub live is_placing = @streak is some(:placing(_))

// Notes a change that's being made to `before`.
pub fn record(before: Design, part_of: Streak?) {
  goes_on = match (@streak, part_of) {
    (some(:typing), some(:typing)) => true
    (some(:placing(last) | :moving(last)), some(:moving(piece))) => piece == last
    else => false
  }

  if not goes_on { @history.record(before) }
  @streak = part_of
}

pub fn begin_placing(piece: Piece) { @streak = :placing(piece) }
pub fn end_streak() { @streak = none }

// Returns false if there's no step to take back.
pub fn step_back(edit design: Design) -> Bool { @history.undo(edit design) }

pub fn forget_steps() { @history.clear() }
