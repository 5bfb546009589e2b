// The changes that a player makes to the draft, and Undo.
import ./changes { Change, Direction, Piece, new_thing, step, try_change }
import ./complaints
import ./design { Design, Sort }
import ./draft
import ./picking
import ./span { Point }
import ./undoing { Streak }

// Returns false if the change was refused, or was meant for a draft that has since changed.
fn make(wanted: Change, part_of: Streak?) -> Bool {
  if draft.was_behind() { return false }
  before = copy draft.shown else return false
  match try_change(before, wanted) {
    :refused(limit) => {
      complaints.set_refusal(limit)
      false
    }
    :made(after) => {
      complaints.set_refusal(none)
      if after == before { return true }
      undoing.record(before, part_of)
      draft.revise(after)
      true
    }
  }
}

pub fn change(wanted: Change) { _ = make(wanted, none) }

pub fn rename(name: Str) {
  _ = make(:rename(name), :typing)
  complaints.keep_name_if_blank(name)
}

pub fn add(sort: Sort) {
  design = copy draft.shown else return
  piece = Piece.thing(design.layout.things.size)
  undoing.end_streak()
  if not make(:add(new_thing(sort, design)), none) { return }
  picking.pick(piece)
  undoing.begin_placing(piece)
  picking.focus_pick()
}

pub fn nudge(toward: Direction) {
  piece = picking.picked else return
  _ = make(step(piece, toward, draft.shown else return), :moving(piece))
}

// A refusal leaves a new thing waiting for its place.
pub fn put(at: Point) {
  piece = picking.picked else return
  if make(:move(piece, at), :moving(piece)) { undoing.end_streak() }
}

pub fn remove_picked() {
  match picking.picked else return {
    :landing => complaints.set_refusal(:no_landing)
    :thing(index) => if make(:remove(index), none) { picking.pick(none) }
  }

  // The next thing takes the removed one's element, so the focus can't stay there.
  if picking.picked is none { picking.focus_board() }
}

pub live can_undo = undoing.has_steps or complaints.blank_name is not none

pub fn undo() {
  if draft.was_behind() { return }
  var design: Design = copy draft.shown else return
  only_refills_name = complaints.blank_name is not none and not undoing.is_typing
  undoing.end_streak()
  complaints.clear()
  count = design.layout.things.size
  if only_refills_name or not undoing.step_back(edit design) { return }

  // A thing is known by its place in the list, which has then shifted.
  if design.layout.things.size != count { picking.pick(none) }
  draft.revise(design)
}
