// Why writing one entry leaves the other levels in their order.
part of shelf

spec fn comes_before(a: Text, b: Text, shelf: Shelf) -> Bool {
  (shelf.entries.get(a)?.place else 0, a) < (shelf.entries.get(b)?.place else 0, b)
}

proof fn later_keys_are_in_order(shelf: Shelf) {
  claim shelf.later_keys().strictly_sorted((a, b) => comes_before(a, b, shelf))
  claim every key: Text {
    shelf.later_keys().has(key) == (shelf.entries.has(key) and not shelf.older.has(key))
  }
}

proof fn goes_last(entry: Entry, before: Shelf, after: Shelf) {
  require is_written(entry, before, after) and before.find(entry.design.layout.key()) is none
  require every _, other in before.entries { other.place < entry.place }
  claim after.designs() == before.designs() + [entry.design]

  later_keys_are_in_order(before)
  later_keys_are_in_order(after)
  same_members_sorted(
    after.later_keys(),
    before.later_keys() + [entry.design.layout.key()],
    (a, b) => comes_before(a, b, after),
  )
}

proof fn keeps_its_turn(entry: Entry, before: Shelf, after: Shelf) {
  spec key = entry.design.layout.key()

  require is_written(entry, before, after)
  require before.older.has(key) or before.entries.get(key)?.place == entry.place

  claim after.keys() == before.keys()

  later_keys_are_in_order(before)
  later_keys_are_in_order(after)
  same_members_sorted(after.later_keys(), before.later_keys(), (a, b) => comes_before(a, b, after))
}

proof fn finds_what_is_listed(design: Design, shelf: Shelf) {
  claim (shelf.find(design.layout.key()) is none) == is_new(design, shelf)
}
