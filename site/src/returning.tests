// Page tests of leaving a level and coming back to it.
import test_tabs { BrowserTab, css, open_blank_tab }
import ./testing/helpers { heading, marks, open_level, open_muted, play, status, tally }

with test_tabs

test "each level is just as it was left, and Undo takes its moves back" {
  tab = open_muted()
  open_level(tab, "The Narrows")
  play(tab, "^-^v^^---")
  open_level(tab, "Humpback")
  play(tab, "^")
  tab.reload()
  expect marks(tab) == ["4: 1 move in", "14: 9 moves in"]

  open_level(tab, "The Narrows")
  expect tally(tab) == ["9", "23", "3 of 4"]
  expect tab.attribute(css(".stage"), "aria-label")
    == "The bridge. From the base, its hinges are: Straight, Straight, Straight, Up, Up, Down"
  tab.click("Undo")
  expect tally(tab) == ["8", "23", "2 of 4"]
  open_level(tab, "Humpback")
  expect tally(tab)[0] == "1"
}

test "Next level takes up an attempt, and a level that was won opens at its start" {
  tab = open_muted()
  open_level(tab, "Special Delivery")
  play(tab, "-^")
  open_level(tab, "First Stretch")
  play(tab, "----")
  tab.click("Next level")
  expect heading(tab) == "Special Delivery" and tally(tab)[0] == "2"
  play(tab, "---")
  expect status(tab) == "Across in 5 moves. It can't be done in fewer!"

  open_level(tab, "First Stretch")
  expect tally(tab)[0] == "0" and tab.is_disabled("Undo") and marks(tab).is_empty()
  tab.click("Levels")
  expect tab.texts(css("#score-0 small")) == ["Par 4, best 4"]
  expect tab.texts(css(".total")) == ["6 of 45 stars"]
}

test "a win still shows after a reload or picking its level, until the level is opened afresh" {
  tab = open_muted()
  play(tab, "----")
  tab.reload()
  open_level(tab, "First Stretch")
  expect status(tab) == "Across in 4 moves. It can't be done in fewer!"
  open_level(tab, "Humpback")
  open_level(tab, "First Stretch")
  tab.reload()
  expect tally(tab)[0] == "0"
}

test "a level that was restarted opens at its start, with nothing to undo" {
  tab = open_muted()
  open_level(tab, "Mind the Mast")
  play(tab, "v-^")
  tab.click("Restart")
  open_level(tab, "Humpback")
  open_level(tab, "Mind the Mast")
  expect tally(tab) == ["0", "7", "0 of 1"] and tab.is_disabled("Undo")
  expect marks(tab).is_empty()
}

test "a tab keeps what it's showing, but opening the level again takes up another tab's move" {
  first = open_muted()
  open_level(first, "Mind the Mast")
  play(first, "v-^")
  second = open_muted()
  expect tally(second)[0] == "3"
  play(second, "-")
  first.reload()
  expect tally(first)[0] == "3"
  open_level(first, "Humpback")
  open_level(first, "Mind the Mast")
  expect tally(first) == ["4", "7", "1 of 1"]
}

test "a mark goes beside the best result, and follows another tab's moves while the list is open" {
  first = open_muted()
  play(first, "----")
  first.click("Undo")
  first.click("Levels")
  expect first.texts(css("#score-0 small, .place")) == ["Par 4, best 4", "3 moves in"]
  expect first.count(css("#score-0 .earned")) == 3
  open_muted().click("Undo")
  expect first.texts(css(".place")) == ["2 moves in"]
}

test "a refusal, a hint, a sketch and the recording don't save over another tab's attempt" {
  first = open_muted()
  play(first, "---")
  second = open_muted()
  second.click("Undo")

  play(first, "v")
  expect first.count(css(".contact")) == 1
  for control in ["Hint", "The landing", "Rub out the sketch", "Watch"] { first.click(control) }
  play(first, "")
  open_level(first, "Humpback")
  open_level(first, "First Stretch")
  expect tally(first)[0] == "2"
}

test "a new tab opens on the level that was last opened, with its attempt" {
  tab = open_muted()
  play(tab, "--")
  open_level(tab, "Humpback")
  expect heading(open_muted()) == "Humpback"
  open_level(tab, "First Stretch")
  expect tally(open_muted()) == ["2", "4", "1 of 1"]
}

test "a tab that missed another's save neither opens an older attempt nor saves over it" {
  tab = open_muted()
  tab.store(:local, "places", `{"moves":{"Humpback":["up"]}}`, is_heard: false)
  if each(true, false) { play(tab, "-") }
  open_level(tab, "Humpback")
  expect tally(tab)[0] == "1"
}

test "while nothing can be saved, a tab still keeps its place on each level" {
  tab = open_muted()
  play(tab, "-")
  tab.set_storage_full(true)
  play(tab, "-")
  open_level(tab, "Humpback")
  play(tab, "^")
  open_level(tab, "First Stretch")
  expect tally(tab)[0] == "2"
}

test "a damaged attempt stops at a refused move or opens at the start, and costs no stars" {
  tab = open_muted()
  play(tab, "----")
  tab.click("Next level")
  (saved, moves) = each(
    (`{"moves":{"First Stretch":["straight","straight","straight","down","straight"]}}`, "3"),
    (`{"moves":{"First Stretch":["straight","sideways"]}}`, "0"),
    ("oops", "0"),
  )
  tab.store(:local, "places", saved)
  tab.reload()
  expect marks(tab) == if moves == "0" { [] } else { ["1: 3 moves in"] }
  open_level(tab, "First Stretch")
  expect tally(tab)[0] == moves
  tab.click("Levels")
  expect tab.texts(css(".total")) == ["3 of 45 stars"]
}

test "a damaged best resets the stars, and the next win starts them afresh" {
  tab = open_muted()
  tab.store(:local, "records", `{"best":{"Humpback":8,"Tall Ship":"x"}}`)
  play(tab, "----")
  tab.click("Levels")
  expect tab.texts(css(".total, #score-3 small")) == ["3 of 45 stars", "Par 8"]
}

test "a bookmark that makes no sense doesn't lose the first level's attempt" {
  first = open_muted()
  play(first, "--")
  first.store(:local, "bookmark", each("oops", `{"level":"Gone","moves":["straight"]}`))
  expect tally(open_muted()) == ["2", "4", "1 of 1"]
}

// These are as the page saved them before each level kept its own attempt.
const old_mast = `{"level":"Mind the Mast","moves":["down","straight","up"]}`
const old_mast_further = `{"level":"Mind the Mast","moves":["down","straight","up","straight"]}`

fn open_after_old_page(shared: Str, own: Str?) -> BrowserTab {
  tab = open_blank_tab()
  tab.store(:local, "muted", "true")
  tab.store(:local, "records", `{"best":{"First Stretch":4}}`)
  tab.store(:local, "bookmark", shared)
  tab.store(:session, "own-bookmark", own)
  tab.visit("/")
  tab
}

test "an older page's results and attempt open, and the attempt survives a visit elsewhere" {
  tab = open_after_old_page(old_mast, each(none, some(old_mast)))
  expect heading(tab) == "Mind the Mast" and tally(tab)[0] == "3"
  open_level(tab, "Humpback")
  tab.reload()
  open_level(tab, "Mind the Mast")
  expect tally(tab) == ["3", "7", "1 of 1"]
  tab.click("Levels")
  expect tab.texts(css(".total")) == ["3 of 45 stars"]
}

test "two older tabs' attempts both survive, and on one level the later is kept" {
  (shared, on_humpback, on_mast) = each(
    (`{"level":"Humpback","moves":["up"]}`, "1", "3"),
    (`{"level":"Mind the Mast","moves":[]}`, "0", "3"),
    (old_mast_further, "0", "4"),
  )
  tab = open_after_old_page(shared, old_mast)
  expect heading(tab) == "Mind the Mast" and tally(tab)[0] == "3"
  open_level(tab, "Humpback")
  expect tally(tab)[0] == on_humpback
  open_level(tab, "Mind the Mast")
  expect tally(tab)[0] == on_mast
}

test "reloading an older tab doesn't bring back an attempt that has since been restarted" {
  first = open_after_old_page(old_mast, old_mast)
  open_muted().click("Restart")
  first.reload()
  expect tally(first)[0] == "3"
  open_level(first, "Humpback")
  open_level(first, "Mind the Mast")
  expect tally(first)[0] == "0"
}

test "a move is kept from a tab that went on running the older page" {
  tab = open_after_old_page(old_mast, old_mast)
  tab.store(:local, "bookmark", old_mast_further)
  tab.reload()
  open_level(tab, "Humpback")
  open_level(tab, "Mind the Mast")
  expect tally(tab)[0] == "4"
}
