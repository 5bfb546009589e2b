// The player's own levels, their order, and the one entry that Save or a link writes.
import json { Json }
import ./design { Design, Proposal }

part proofs/shelf_order

// One level, as it's saved under its layout's key. Levels are listed in the order of their places.
// The stamp is new each time that the level is added or renamed.
pub data Entry { design: Design, place: Int, stamp: Text = "" }
pub Entry is Json { is_saved = true }

// One that can't be read, or is under another layout's key, is left out.
fn read_entries(texts: Map<Text, Text>) -> Map<Text, Entry> {
  claim every key, entry in result { entry.design.layout.key() == key }
  claim every key, text in texts {
    if json.try_decode<Entry>(text) is some(entry) and entry.design.layout.key() == key {
      result.get(key) == entry
    }
  }

  var entries = Map<Text, Entry>()
  for key, text in texts {
    invariant every done, saved in texts {
      if not _rest.has(done)
          and json.try_decode<Entry>(saved) is some(one)
          and one.design.layout.key() == done {
        entries.get(done) == one
      }
    }

    entry = json.try_decode<Entry>(text) else continue
    if entry.design.layout.key() == key { entries[key] = entry }
  }

  entries
}

// What the browser has, by each layout's key. `older` is an older page's list, in its own order.
pub type Shelf { entries: Map<Text, Entry>, older: Map<Text, Design> }
  claim every key, entry in @entries { entry.design.layout.key() == key }
  claim every key, design in @older { design.layout.key() == key }

pub fn Shelf.new(texts: Map<Text, Text>, older: [Design]) -> Shelf {
  claim result.entries == read_entries(texts)

  Shelf {
    entries: read_entries(texts),
    older: Map.of(older, design => (design.layout.key(), design)),
  }
}

// An entry stands in for the same level in the older list.
pub fn Shelf.find(self, key: Str) -> Design? { @entries.get(key)?.design else @older.get(key) }

// The older list's levels come first.
fn Shelf.keys(self) -> List<Text> { @older.keys() + @later_keys() }

fn Shelf.later_keys(self) -> List<Text> {
  @entries.keys()
    .filter(key => not @older.has(key))
    .sorted_by(key => (@entries[key].place, key[..]))
}

pub fn Shelf.designs(self) -> List<Design> {
  claim every _, entry in @entries { result.has(entry.design) }
  claim every key, design in @older { @entries.has(key) or result.has(design) }

  prove every key, _ in @entries { @keys().has(key) }
  prove every key, _ in @older { @keys().has(key) }
  @keys().map(key => @find(key) else panic("each key is an entry's or an older level's"))
}

// A level that has an entry keeps its place, and any other goes after them all.
fn Shelf.place_for(self, key: Str) -> Int {
  last = @entries.values().map(entry => entry.place).max() else 0
  @entries.get(key)?.place else (last.checked_add(1) else last)
}

// The entry for a level from a link. This is none if its layout is already here.
pub fn Shelf.entry_for_link(self, design: Design, new_stamp: Str) -> Entry? {
  key = design.layout.key()
  if @find(key) is not none { return none }
  Entry { design, place: @place_for(key), stamp: new_stamp }
}

// The entry for a level from the workshop. If its layout is already here, that takes its name and
// sky.
pub fn Shelf.entry_for_save(self, design: Design, new_stamp: Str) -> Entry {
  key = design.layout.key()
  listed = @find(key)
  Entry {
    design: Proposal { ..design, layout: listed?.layout else design.layout },
    place: @place_for(key),
    stamp: if listed?.name == design.name { @stamp_of(key) } else { new_stamp },
  }
}

// A level that's only in the older list has none.
pub fn Shelf.stamp_of(self, key: Str) -> Text { @entries.get(key)?.stamp else "" }

// `after` is what's read back, in any order, once this entry has been written.
spec fn is_written(entry: Entry, before: Shelf, after: Shelf) -> Bool {
  identical(after.older, before.older) and every key: Text {
    after.entries.get(key)
      == if key == entry.design.layout.key() { some(entry) } else { before.entries.get(key) }
  }
}

// By `keys_tell_layouts_apart`, that's just when their layouts are alike.
spec fn is_same_level(a: Design, b: Design) -> Bool { a.layout.key() == b.layout.key() }

spec fn is_new(design: Design, shelf: Shelf) -> Bool {
  every other in shelf.designs() { not is_same_level(other, design) }
}

// Only an entry that was forged by hand could have the last place that there is.
spec fn has_a_place_left(shelf: Shelf) -> Bool {
  every _, entry in shelf.entries { entry.place < Int.max_value() }
}

// The level that's opened after Save or a link is the one that the list has.
pub proof fn finds_a_listed_level(key: Text, shelf: Shelf) {
  claim if shelf.find(key) is some(found) {
    found.layout.key() == key and shelf.designs().has(found)
  }
}

// Whatever the places are, writing an entry lists its level, and costs no other.
pub proof fn writing_loses_no_level(entry: Entry, before: Shelf, after: Shelf) {
  require is_written(entry, before, after)
  claim after.designs().has(entry.design)
  claim every other in before.designs() {
    is_same_level(other, entry.design) or after.designs().has(other)
  }

  prove after.entries.has(entry.design.layout.key())
  prove every key in before.keys() { after.entries.has(key) or after.older.has(key) }
  prove every i, key in before.keys() {
    key == entry.design.layout.key() or after.designs().has(before.designs()[i])
  }
}

// A link adds its level at the end, or writes nothing if that layout is already here.
pub proof fn a_link_only_adds(design: Design, stamp: Str, before: Shelf, after: Shelf) {
  spec added = before.entry_for_link(design, stamp)
  claim (added is not none) == is_new(design, before)
  claim if added is some(entry) and is_written(entry, before, after) and has_a_place_left(before) {
    after.designs() == before.designs() + [design]
  }

  finds_what_is_listed(design, before)
  if added is some(entry) and is_written(entry, before, after) and has_a_place_left(before) {
    goes_last(entry, before, after)
  }
}

// Save adds its level at the end, or gives its name and sky to the one with that layout.
pub proof fn saving_adds_or_renames(design: Design, stamp: Str, before: Shelf, after: Shelf) {
  require is_written(before.entry_for_save(design, stamp), before, after)

  spec (was, now) = (before.designs(), after.designs())
  spec saved = before.entry_for_save(design, stamp).design
  claim now.has(saved) and is_same_level(saved, design)
  claim saved.name == design.name and saved.sky == design.sky
  claim if is_new(design, before) and has_a_place_left(before) { now == was + [design] }

  // No layout ever changes, and no other level changes at all.
  claim if not is_new(design, before) {
    now.size == was.size and every i, other in was {
      now[i].layout == other.layout and (is_same_level(other, design) or now[i] == other)
    }
  }

  finds_what_is_listed(design, before)
  entry = before.entry_for_save(design, stamp)
  if is_new(design, before) {
    if has_a_place_left(before) { goes_last(entry, before, after) }
  } else {
    keeps_its_turn(entry, before, after)
    prove every i, key in before.keys() { before.find(key) == was[i] and after.find(key) == now[i] }
  }
}
