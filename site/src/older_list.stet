// An older page kept all of the player's levels in one list. They're still read from there, and
// Delete takes them out of it, but nothing is ever added to it or renamed in it.
import json { Json, RawJson }
import storage
import ./design { Design, Layout, are_alike }
import ./entries

pub data OlderList { designs: List<Design> = [] }
pub OlderList is Json { is_saved = true }

// A level that can't be read is left out, and doesn't take the others with it.
fn read_list(text: Str) -> OlderList? {
  var by_key = Map<Text, Design>()
  for unread in (try json.try_decode<UnreadList>(text)).designs {
    design = json.try_decode<Design>(unread.text()) else continue
    _ = by_key.get_or_insert(design.layout.key(), design)
  }

  OlderList { designs: by_key.values() }
}

data UnreadList { designs: List<RawJson> = [] }
UnreadList is Json

pub fn OlderList.remove(edit self, layout: Layout) {
  claim @designs == (old @designs).filter(design => not are_alike(design.layout, layout))

  @designs.retain(design => not design.layout.is_like(layout))
}

// A level that another tab has deleted from the list mustn't come back as an entry.
live saved = storage.slot(
  "shelf",
  OlderList {},
  from_text: read_list,
  on.outside_change: entries.forget_unsaved(),
)

pub live designs = @saved.value.designs

pub fn read_again() { @saved.read_again() }

pub fn remove(layout: Layout) {
  if @designs.any(design => design.layout.is_like(layout)) {
    @saved.change(it => it.remove(layout))
  }
}
