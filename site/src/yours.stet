// The player's own levels. entries.stet and older_list.stet keep them in the browser.
//
// A tab that was frozen may have missed another's work. So each change reads the storage again, and
// so does each question that ends in `_in_storage`. The rest go by what this tab has heard.
import page
import ./design { Design, Layout }
import ./entries
import ./level { Level }
import ./older_list
import ./playable { Playable, solved }
import ./progress
import ./shelf { Shelf }

live shelf = Shelf(entries.all, older_list.designs)
pub live designs = @shelf.designs()

fn read_again() {
  older_list.read_again()
  entries.read_again()
}

pub fn with_key(key: Str) -> Playable? { solved(try @shelf.find(key)) }

// The level under its latest name and sky, which another tab may have changed.
pub fn latest_level(playable: Playable) -> Level {
  if playable.origin is not :yours(_) { return playable.level }
  design = @shelf.find(playable.key) else return playable.level
  Level { ..playable.level, name: design.name, chapter: design.sky }
}

pub fn is_deleted(playable: Playable) -> Bool {
  playable.origin is :yours(_) and @shelf.find(playable.key) is none
}

pub fn is_deleted_in_storage(playable: Playable) -> Bool {
  if playable.origin is :yours(_) { read_again() }
  is_deleted(playable)
}

// A level as the list has it. It's no longer the same once that has been renamed or deleted, even
// if it has since been put back as it was.
pub data Listing { layout: Layout, name: Text, stamp: Text }

pub fn listing_of(design: Design) -> Listing {
  Listing { layout: design.layout, name: design.name, stamp: @shelf.stamp_of(design.layout.key()) }
}

pub fn is_unchanged(listing: Listing) -> Bool {
  @shelf.find(listing.layout.key()).map(design => listing_of(design)) == listing
}

pub fn is_unchanged_in_storage(listing: Listing) -> Bool {
  read_again()
  is_unchanged(listing)
}

// Each of these returns the level as it's then listed. If it can't be won, nothing changes.
pub fn receive(design: Design) -> Playable? {
  key = (try solved(design)).key
  read_again()
  if @shelf.entry_for_link(design, page.uuid()) is some(entry) { entries.keep(entry) }
  with_key(key)
}

pub fn save(design: Design) -> Playable? {
  key = (try solved(design)).key
  read_again()
  entries.keep(@shelf.entry_for_save(design, page.uuid()))
  with_key(key)
}

pub fn is_saved(playable: Playable) -> Bool { not entries.is_unsaved(playable.key) }

// Removes a level, with its best and its attempt.
pub fn delete(layout: Layout) {
  read_again()
  older_list.remove(layout)
  entries.remove(layout.key())
  progress.forget(layout.key())
}
