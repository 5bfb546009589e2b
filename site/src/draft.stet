// The level that's being built, and everything that a player can do to it.
import json { Json }
import page
import storage
import ./changes { Change, Direction, Piece, new_thing, step, try_change }
import ./complaints
import ./design { Design, Sort, design_of, unsolved }
import ./level { Level }
import ./picking
import ./playable { for_trying }
import ./replay
import ./session
import ./span { Point }
import ./undoing { Streak }
import ./verdict { verdict_on }
import ./yours

// Each draft has an id of its own, since a tab that was away sees only the latest, which may look
// just like the one before. An older page's is "".
data SavedDraft { design: Design? = none, id: Text = "" }
SavedDraft is Json

// Every tab has the same draft, so Undo mustn't reach back past another tab's work.
live saved = storage.slot("draft", SavedDraft {}, on.outside_change: start_afresh())
var is_open = false

// The id of the draft that this tab last opened.
var id = ""

// That draft has since been saved or discarded.
pub live has_ended = @saved.value.design is none or @saved.value.id != @id

// The draft, while the workshop is open. It's out of reach of every change during a try.
pub live shown = if @is_open and not session.is_trying { @saved.value.design } else { none }

// The name and the sky don't come into the verdict, so changing them doesn't start a search.
live course = @shown.map(design => Level { ..unsolved(design), name: "", chapter: :morning })
pub live verdict = @course.map(level => verdict_on(level))

pub live can_undo = undoing.has_steps or complaints.blank_name is not none
pub live can_save = @verdict is some(:par(_)) and complaints.blank_name is none

fn start_afresh() {
  undoing.forget_steps()
  let_go()
  if @has_ended { finish() }
}

pub fn read_again() { @saved.read_again() }

// Catches up with the other tabs. If one has changed the draft, the page was showing an old one.
fn was_behind() -> Bool {
  before = copy @saved.value
  @saved.read_again()
  @saved.value != before
}

fn let_go() {
  picking.pick(none)
  undoing.end_streak()
  complaints.clear()
}

fn keep(design: Design?) { @saved.set(SavedDraft { design, id: @id }) }

pub fn open() {
  @saved.read_again()
  is_starting = @saved.value.design is none
  @id = if is_starting { page.uuid() } else { @saved.value.id }
  if is_starting { keep(design_of(session.level)) }
  if replay.is_on { session.stop_watching() }
  @is_open = true
}

pub fn close() {
  @is_open = false
  let_go()
  session.end_try()
}

// The draft has been saved or discarded.
fn finish() {
  close()
  session.forget_tried_moves()
}

pub fn try_out() {
  claim never uses keep

  if not @can_save or was_behind() { return }
  session.begin_try(for_trying(@shown else return) else return)
  let_go()
}

pub fn discard() {
  keep(none)
  start_afresh()
}

pub fn save() {
  if not @can_save or was_behind() { return }
  design = @shown else return
  listed = yours.save(design) else return
  session.open(listed)

  // If the browser couldn't keep the level, the draft is all that a reload would find of it.
  if yours.is_saved(listed) { discard() } else { finish() }
}

// Returns false if the change was refused, or was meant for a draft that has since changed.
fn make(change: Change, part_of: Streak?) -> Bool { not was_behind() and apply(change, part_of) }

fn apply(change: Change, part_of: Streak?) -> Bool {
  claim if old session.is_trying { keep never called }

  before = copy @shown else return false
  match try_change(before, change) {
    :refused(limit) => {
      complaints.set_refusal(limit)
      return false
    }
    :made(after) => {
      complaints.set_refusal(none)
      if after == before { return true }
      undoing.record(before, part_of)
      keep(after)
      true
    }
  }
}

pub fn change(wanted: Change) { _ = make(wanted, none) }

pub fn rename(name: Str) {
  _ = make(:rename(name), :typing)
  complaints.keep_name_if_blank(name)
}

pub fn add(sort: Sort) {
  design = copy @shown else return
  piece = Piece.thing(design.layout.things.size)
  undoing.end_streak()
  if not make(:add(new_thing(sort, design)), none) { return }
  picking.pick(piece)
  undoing.begin_placing(piece)
  picking.focus_pick()
}

pub fn nudge(toward: Direction) {
  piece = picking.picked else return
  _ = make(step(piece, toward, @shown else return), :moving(piece))
}

// A refusal leaves a new thing waiting for its place.
pub fn put(at: Point) {
  piece = picking.picked else return
  if make(:move(piece, at), :moving(piece)) { undoing.end_streak() }
}

pub fn remove_picked() {
  match picking.picked else return {
    :landing => complaints.set_refusal(:no_landing)
    :thing(index) => if make(:remove(index), none) { picking.pick(none) }
  }

  // The next thing takes the removed one's element, so the focus can't stay there for another
  // press.
  if picking.picked is none { picking.focus_board() }
}

pub fn undo() {
  if not was_behind() { take_back() }
}

fn take_back() {
  claim if old session.is_trying { keep never called }

  var design: Design = @shown else return
  only_refills_name = complaints.blank_name is not none and not undoing.is_typing
  undoing.end_streak()
  complaints.clear()
  count = design.layout.things.size
  if only_refills_name or not undoing.step_back(edit design) { return }

  // A thing is known by its place in the list, which has then shifted.
  if design.layout.things.size != count { picking.pick(none) }
  keep(design)
}
