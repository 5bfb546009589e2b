// The player's own levels, in the order that they came. They're told apart by their layouts.
import json { Json }
import ./design { Design, Layout, Proposal, are_alike }

pub data Shelf { designs: List<Design> = [] }

// One level, as it's saved under its layout's key. Levels are listed in the order of their places.
// The stamp is new each time that the level is added or renamed.
pub data Entry { design: Design, place: Int, stamp: Text = "" }
pub Entry is Json { is_saved = true }

// One that can't be read, or is under another layout's key, is left out.
pub fn read_entries(texts: Map<Text, Text>) -> Map<Text, Entry> {
  claim every key, entry in result { entry.design.layout.key() == key }
  claim every key, text in texts {
    if json.try_decode<Entry>(text) is some(entry) and entry.design.layout.key() == key {
      result.get(key) == entry
    }
  }

  var entries = Map<Text, Entry>()
  for key, text in texts {
    invariant every done, saved in texts {
      if not _rest.has(done)
          and json.try_decode<Entry>(saved) is some(one)
          and one.design.layout.key() == done {
        entries.get(done) == one
      }
    }

    entry = json.try_decode<Entry>(text) else continue
    if entry.design.layout.key() == key { entries[key] = entry }
  }

  entries
}

// An older page's list, and then the entries. One for a level in that list stands in for it.
pub fn Shelf.followed_by(self, entries: Map<Text, Entry>) -> Shelf {
  claim every _, entry in entries { result.designs.has(entry.design) }

  var by_key = Map.of(@designs, design => (design.layout.key(), design))
  keys = entries.keys().sorted_by(key => (entries[key].place, key[..]))
  for done, key in keys {
    invariant every other in keys[..done] { by_key.get(other) == entries[other].design }

    by_key[key] = entries[key].design
  }

  prove every key, entry in entries { keys.has(key) and by_key.get(key) == entry.design }
  Shelf { designs: by_key.values() }
}

pub fn Shelf.find(self, layout: Layout) -> Design? {
  @designs.first_where(design => design.layout.is_like(layout))
}

// Adds a level from a link, unless its layout is already here. Returns the one that's here then.
pub fn Shelf.receive(edit self, design: Design) -> Design {
  spec was = old @designs
  spec is_new = every other in was { not are_alike(other.layout, design.layout) }
  claim if is_new { @designs == was + [design] and result == design } else { @designs == was }
  claim @designs.has(result) and are_alike(result.layout, design.layout)

  if @find(design.layout) is some(found) { return found }
  @designs.push(design)
  design
}

// Adds a level from the workshop. If its layout is already here, that takes its name and sky.
pub fn Shelf.save(edit self, design: Design) -> Design {
  spec was = old @designs
  spec is_new = every other in was { not are_alike(other.layout, design.layout) }
  claim if is_new { @designs == was + [design] } else { @designs.size == was.size }
  claim @designs.has(result) and are_alike(result.layout, design.layout)
  claim result.name == design.name and result.sky == design.sky

  // No layout ever changes, and no other level changes at all.
  claim every i, other in was {
    @designs[i].layout == other.layout
      and (are_alike(other.layout, design.layout) or @designs[i] == other)
  }

  at = @designs.find_where(other => other.layout.is_like(design.layout)) else {
    @designs.push(design)
    return design
  }

  renamed: Design = Proposal { ..design, layout: @designs[at].layout }
  @designs[at] = renamed
  renamed
}
