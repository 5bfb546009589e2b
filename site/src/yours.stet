// The player's own levels, as the browser keeps them.
import storage
import ./design { Design, Layout }
import ./level { Level }
import ./playable { Playable, solved }
import ./shelf { Shelf, read_shelf }

live shelf = storage.slot("shelf", Shelf {}, from_text: read_shelf)
pub live designs = @shelf.value.designs
pub live has_failed = @shelf.has_failed

pub fn with_key(key: Str) -> Playable? {
  solved(try @designs.first_where(design => design.layout.key() == key))
}

// The level under its latest name and sky, which another tab may have changed. This is none once
// it has been deleted.
pub fn as_listed(playable: Playable) -> Level? {
  :yours(opened) = playable.origin else return playable.level
  design = try @shelf.value.find(opened.layout)
  Level { ..playable.level, name: design.name, chapter: design.sky }
}

// A tab that was frozen may have missed a deletion.
pub fn is_still_listed(playable: Playable) -> Bool {
  if playable.origin is :yours(_) { @shelf.read_again() }
  as_listed(playable) is not none
}

// Each of these returns the level as it's then listed. If it can't be won, nothing changes.
pub fn receive(design: Design) -> Playable? {
  _ = try solved(design)
  solved(@shelf.change(it => it.receive(design)))
}

pub fn save(design: Design) -> Playable? {
  _ = try solved(design)
  solved(@shelf.change(it => it.save(design)))
}

pub fn remove(layout: Layout) { @shelf.change(it => it.remove(layout)) }

// Each level that has been searched for the list, or none if it can't be won.
pub var searched = Map<Design, Playable?>()

// A large level takes a moment to search, so a long list is filled in while it's showing.
pub fn search_all() {
  began = Clock.monotonic()
  for design in copy @designs {
    if @searched.has(design) { continue }
    if Clock.monotonic() - began > 300ms { _ = await Window.next_frame() }
    @searched[design] = solved(design)
  }
}
