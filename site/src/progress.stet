// What the browser remembers of each level's play: its best, its attempt, and where each tab is.
import json { Json }
import storage
import ./attempt { Attempt }
import ./places { Places, read_places }
import ./playable { Playable, built_in }
import ./records { Records }
import ./span { Bend }

// The attempt that a tab is showing. Its moves are played again when the page opens, so a saved
// attempt can't put the span anywhere that the rules wouldn't.
pub data Bookmark {
  // The level's key.
  level: Text = "",
  moves: List<Bend> = [],
  // This is false if it was saved by a page that had nothing but its bookmarks.
  has_places: Bool = false,
}

Bookmark is Json

live records = storage.slot("records", Records {})
live places = storage.slot("places", Places {}, from_text: read_places)

// The first is from whichever tab was used last, and the second is this tab's alone.
live bookmark = storage.slot("bookmark", Bookmark {})
live own_bookmark = storage.slot("own-bookmark", Bookmark {}, area: :session)

pub fn best(playable: Playable) -> Int? { @records.value.best.get(playable.key) }
pub fn stars(playable: Playable) -> Int { @records.value.stars(playable.key, playable.level.par()) }
pub fn moves_in(playable: Playable) -> Int { @places.value.opening_moves(playable).size }
pub live total_stars = built_in.sum(playable => stars(playable))

// This takes the player's own attempt, so a recording can't earn anything.
pub fn add_win(attempt: Attempt) {
  proved require attempt.game.position().is_won()
  proved require attempt.playable.origin is not :draft

  @records.change(it => it.add_win(attempt.playable.key, attempt.game.moves.size))
}

// A tab that has no attempt of its own takes up the one that was played last.
pub fn take_up_attempt() -> Bookmark {
  if @own_bookmark.found is none and @bookmark.found is some(latest) { @own_bookmark.set(latest) }
  adopt_old_bookmarks()
  @own_bookmark.value
}

// Makes an older page's attempts their levels' own. Every change moves the shared bookmark, so no
// place is newer than that one, but any may be newer than this tab's.
fn adopt_old_bookmarks() {
  adopt(copy @bookmark.value)
  if not @places.value.moves.has(@own_bookmark.value.level) { adopt(copy @own_bookmark.value) }
}

fn adopt(saved: Bookmark) {
  // With no moves, its level may only have been opened.
  if saved.has_places or saved.moves.is_empty() { return }
  @places.change(it => it.keep(saved.level, saved.moves))
}

// Opening a level moves the bookmarks, and leaves its saved attempt as it is.
pub fn open(playable: Playable) -> Attempt {
  // A tab that was frozen may have missed what another has saved.
  @places.read_again()
  opened = @places.value.open(playable)
  set_bookmarks(opened)
  opened
}

pub fn keep_attempt(attempt: Attempt) {
  proved require attempt.playable.origin is not :draft

  @places.change(it => it.keep(attempt.playable.key, attempt.game.moves))
  set_bookmarks(attempt)
}

// Removes a level's best and its attempt.
pub fn forget(key: Str) {
  @records.change(it => it.forget(key))
  @places.change(it => it.forget(key))
}

fn set_bookmarks(attempt: Attempt) {
  latest = Bookmark { level: attempt.playable.key, moves: attempt.game.moves, has_places: true }
  @bookmark.set(latest)
  @own_bookmark.set(latest)
}
