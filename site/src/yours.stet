// The player's own levels, as the browser keeps them.
import page
import ./design { Design, Layout }
import ./entries
import ./level { Level }
import ./older_list
import ./playable { Playable, solved }
import ./shelf { Shelf }

live shelf = Shelf { designs: older_list.designs }.followed_by(entries.all)
pub live designs = @shelf.designs

fn read_again() {
  older_list.read_again()
  entries.read_again()
}

pub fn with_key(key: Str) -> Playable? {
  solved(try @designs.first_where(design => design.layout.key() == key))
}

// The level under its latest name and sky, which another tab may have changed. This is none once
// it has been deleted.
pub fn as_listed(playable: Playable) -> Level? {
  :yours(opened) = playable.origin else return playable.level
  design = try @shelf.find(opened.layout)
  Level { ..playable.level, name: design.name, chapter: design.sky }
}

// A tab that was frozen may have missed a deletion.
pub fn is_still_listed(playable: Playable) -> Bool {
  if playable.origin is :yours(_) { read_again() }
  as_listed(playable) is not none
}

// A level as the list has it. It's no longer the same once that has been renamed or deleted, even
// if it has since been put back as it was.
pub data Listing { layout: Layout, name: Text, stamp: Text }

pub fn listing_of(design: Design) -> Listing {
  stamp = entries.all.get(design.layout.key())?.stamp else ""
  Listing { layout: design.layout, name: design.name, stamp }
}

pub fn has(listing: Listing) -> Bool {
  @shelf.find(listing.layout).map(design => listing_of(design)) == listing
}

pub fn still_has(listing: Listing) -> Bool {
  read_again()
  has(listing)
}

// Each of these returns the level as it's then listed. If it can't be won, nothing changes.
pub fn receive(design: Design) -> Playable? {
  _ = try solved(design)
  read_again()
  var after = copy @shelf
  listed = after.receive(design)
  if after != @shelf { entries.keep(listed, page.uuid()) }
  solved(listed)
}

pub fn save(design: Design) -> Playable? {
  _ = try solved(design)
  read_again()
  var after = copy @shelf
  listed = after.save(design)
  listing = listing_of(listed)
  entries.keep(listed, if has(listing) { listing.stamp } else { page.uuid() })
  solved(listed)
}

pub fn is_saved(playable: Playable) -> Bool { not entries.is_unsaved(playable.key) }

pub fn remove(layout: Layout) {
  read_again()
  older_list.remove(layout)
  entries.remove(layout.key())
}

// Each level that has been searched for the list, or none if it can't be won.
pub var searched = Map<Design, Playable?>()

// A large level takes a moment to search, so a long list is filled in while it's showing.
pub fn search_all() {
  began = Clock.monotonic()
  for design in copy @designs {
    if @searched.has(design) { continue }
    if Clock.monotonic() - began > 300ms { _ = await Window.next_frame() }
    @searched[design] = solved(design)
  }
}
