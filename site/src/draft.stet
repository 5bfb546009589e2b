// The level that's being built, from when it's begun until it's saved or discarded. Every tab has
// the same one. editor.stet has the changes that are made to it.
import json { Json }
import page
import storage
import ./complaints
import ./design { Design, design_of, unsolved }
import ./level { Level }
import ./picking
import ./playable { for_trying }
import ./replay
import ./session
import ./trying
import ./undoing
import ./verdict { verdict_on }
import ./yours

// Each draft has an id of its own, since a tab that was away sees only the latest, which may look
// just like the one before. An older page's is "".
data SavedDraft { design: Design? = none, id: Text = "" }
SavedDraft is Json

live saved = storage.slot("draft", SavedDraft {}, on.outside_change: follow_other_tab())

// The id of the draft that this tab last opened, and whether that has been saved or discarded.
var id = ""
pub live has_ended = @saved.value.design is none or @saved.value.id != @id

var is_open = false

// The draft, while the workshop is on the screen.
pub live shown = if @is_open and not session.is_trying { @saved.value.design } else { none }

// The name and the sky don't come into the verdict, so changing them doesn't start a search.
live course = @shown.map(design => Level { ..unsolved(design), name: "", chapter: :morning })
pub live verdict = @course.map(level => verdict_on(level))
pub live can_save = @verdict is some(:par(_)) and complaints.blank_name is none

// Undo mustn't reach back past another tab's work, and the thing that was picked may be gone.
fn follow_other_tab() {
  undoing.forget_steps()
  if @has_ended { leave_for_good() } else { clear_bench() }
}

pub fn read_again() { @saved.read_again() }

// Catches up with the other tabs. If one has changed the draft, the page was showing an old one.
pub fn was_behind() -> Bool {
  before = copy @saved.value
  read_again()
  @saved.value != before
}

fn keep(design: Design?) { @saved.set(SavedDraft { design, id: @id }) }

pub fn open() {
  read_again()
  is_starting = @saved.value.design is none
  @id = if is_starting { page.uuid() } else { @saved.value.id }
  if is_starting { keep(design_of(session.level)) }
  if replay.is_on { session.stop_watching() }
  @is_open = true
}

// Keeps what a change or Undo has made of the draft. Only the workshop can, so a try never does.
pub fn revise(take design: Design) {
  claim if old session.is_trying { keep never called }

  if @shown is not none { keep(design) }
}

pub fn try_out() {
  claim never uses keep

  if not @can_save or was_behind() { return }
  trying.begin(for_trying(@shown else return) else return)
  clear_bench()
}

pub fn save() {
  if not @can_save or was_behind() { return }
  design = @shown else return
  listed = yours.save(design) else return
  session.open(listed)

  // If the browser couldn't keep the level, the draft is all that a reload would find of it.
  if yours.is_saved(listed) { discard() } else { leave_for_good() }
}

pub fn discard() {
  keep(none)
  undoing.forget_steps()
  leave_for_good()
}

// Each of these three does all that the one before it does, and more. None touches Undo's steps.

// Drops what the player was in the middle of.
fn clear_bench() {
  picking.pick(none)
  undoing.end_streak()
  complaints.clear()
}

// Goes back to the open level, from the workshop or a try.
pub fn leave() {
  clear_bench()
  @is_open = false
  trying.end()
}

// The draft has been saved or discarded.
fn leave_for_good() {
  leave()
  trying.end_for_good()
}
