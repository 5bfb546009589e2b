// Page tests of saved bests and attempts, and of leaving a level and coming back to it.
import random
import test_tabs { BrowserTab, css, open_blank_tab, wait }
import ./levels { levels }
import ./testing/helpers { drawn_span, heading, marks, open_level, open_muted, play, status, tally }

with test_tabs

test "the list shows the best win on each level, even after a worse one and a reload" {
  tab = open_muted()
  play(tab, "----")
  tab.click("Next level")
  play(tab, "---^---")
  tab.click("Restart")
  play(tab, "-----^---")
  expect tab.count(css(".result .earned")) == 1 and tab.is_visible("Your best is 7.")

  tab.reload()
  tab.click("Levels")
  expect tab.texts(css(".total")) == ["5 of 45 stars"]
  expect tab.texts(css(".score small"))[..3] == ["Par 4, best 4", "Par 5, best 7", "Par 7"]
  expect tab.count(css("#score-1 .earned")) == 2 and tab.count(css("#score-2 .earned")) == 0
}

test "wins in two tabs are both kept" {
  (first, second) = (open_muted(), open_muted())
  open_level(second, "Special Delivery")
  play(first, "---")
  play(second, "-^---")
  play(first, "-")
  second.click("Levels")
  expect second.texts(css(".total")) == ["6 of 45 stars"]
}

test "a reload comes back to the attempt, which can still be undone" {
  tab = open_muted()
  open_level(tab, "Mind the Mast")
  play(tab, "v-^-")
  tab.click("Undo")
  wait(1s)
  before = drawn_span(tab)
  tab.reload()
  expect drawn_span(tab) == before and tally(tab) == ["3", "7", "1 of 1"]
  tab.click("Undo")
  expect tally(tab)[0] == "2"
  tab.click("Restart")
  tab.reload()
  expect tally(tab) == ["0", "7", "0 of 1"]
}

test "a reload keeps this tab's attempt, though another tab has opened a level since" {
  first = open_muted()
  open_level(first, "The Narrows")
  play(first, "^-^v^^---")
  open_level(open_muted(), "Humpback")
  first.reload()
  expect first.texts(css("h2")) == ["The Narrows"] and tally(first)[0] == "9"
}

type Step = feed(Bend) | undo | restart | open(Int) | reload | new_tab

// Which tab takes each step. Reloads are slow, so there are a few long runs.
fn turns_for(seed: u64) -> List<(Int, Step)> {
  var rng = random.new(seed)
  List.filled_by(25, _ => {
    step: Step = match rng.below(9) {
      0..=2 => :feed(Bend.all[rng.below(3)])
      3 => :undo
      4 => :restart
      5 => :open(rng.below(3))
      6 => :new_tab
      else => :reload
    }

    (rng.below(2), step)
  })
}

fn shown_attempt(tab: BrowserTab) -> (List<Text>, Text?) {
  (tab.texts(css("h2, .tally dd")), tab.attribute(css(".stage"), "aria-label"))
}

test "however two tabs take turns, each keeps its attempt, and opening takes up the latest" {
  set_time_limit(120s)
  var tabs: List<BrowserTab> = [open_muted()]
  tabs[0].click("Straight")
  tabs.push(open_muted())
  var latest = shown_attempt(tabs[0])

  // By name, each level that the last move, Undo or Restart on it left part-way.
  var part_way = Map.of([latest], shown => (shown.0[0], shown))
  for (mine, step) in turns_for(u64(each(0..10))) + [(0, Step.reload), (1, Step.reload)] {
    tab = copy tabs[mine]
    before = tabs.map(each_tab => shown_attempt(each_tab))
    match step {
      :feed(bend) => if tab.count(css(".feeds")) == 1 { tab.click(bend.label) }
      :undo => tab.press("left")
      :restart => tab.press("r")
      :open(index) => {
        name = levels[index].name
        open_level(tab, name)
        expected = if name == before[mine].0[0] { some(before[mine]) } else { part_way.get(name) }
        if expected is none {
          expect tally(tab)[0] == "0"
        } else {
          expect shown_attempt(tab) == expected
        }
      }
      :reload => {
        tab.reload()
        expect shown_attempt(tab) == before[mine]
      }
      :new_tab => {
        tab.close()
        tabs[mine] = open_muted()
        expect shown_attempt(tabs[mine]) == latest
      }
    }

    if shown_attempt(tabs[mine]) != before[mine] {
      latest = shown_attempt(tabs[mine])
      if step is :feed(_) | :undo | :restart {
        part_way[latest.0[0]] = latest
        if tab.count(css(".result")) == 1 { _ = part_way.swap_remove(latest.0[0]) }
      }
    }

    expect shown_attempt(tabs[1 - mine]) == before[1 - mine]
  }
}

// Results are saved under the levels' names, so renaming a level would take away its stars.
test "results that players have already saved still count, on every level" {
  tab = open_muted()
  saved = """
    \{"best": \{
      "First Stretch": 4, "Special Delivery": 5, "Mind the Mast": 7, "Humpback": 8,
      "Market Day": 11, "Tail Chaser": 10, "Tall Ship": 13, "Air Mail": 14, "Harbor Traffic": 13,
      "The Regatta": 15, "Lamplighter": 11, "Smugglers' Rock": 17, "Night Freight": 16,
      "The Narrows": 35, "Last Post": 30
    }}
    """
  tab.store(:local, "records", saved)
  tab.reload()
  tab.click("Levels")
  expect tab.texts(css(".total")) == ["42 of 45 stars"]
}

test "a saved attempt stops at a move that the rules refuse" {
  tab = open_muted()
  tab.store(
    :local,
    "bookmark",
    `{"level":"First Stretch","moves":["straight","straight","straight","down","straight"]}`,
  )
  tab.reload()
  expect tally(tab) == ["3", "4", "1 of 1"]
}

test "a saved attempt that makes no sense is ignored" {
  tab = open_muted()
  tab.store(:local, "bookmark", each("oops", `{"level":"Gone","moves":["straight"]}`))
  tab.reload()
  expect tab.texts(css("h2")) == ["First Stretch"] and tally(tab)[0] == "0"
}

test "each level is just as it was left, and Undo takes its moves back" {
  tab = open_muted()
  open_level(tab, "The Narrows")
  play(tab, "^-^v^^---")
  open_level(tab, "Humpback")
  play(tab, "^")
  tab.reload()
  expect marks(tab) == ["4: 1 move in", "14: 9 moves in"]

  open_level(tab, "The Narrows")
  expect tally(tab) == ["9", "23", "3 of 4"]
  expect tab.attribute(css(".stage"), "aria-label")
    == "The bridge. From the base, its hinges are: Straight, Straight, Straight, Up, Up, Down"
  tab.click("Undo")
  expect tally(tab) == ["8", "23", "2 of 4"]
  open_level(tab, "Humpback")
  expect tally(tab)[0] == "1"
}

test "Next level takes up an attempt, and a level that was won opens at its start" {
  tab = open_muted()
  open_level(tab, "Special Delivery")
  play(tab, "-^")
  open_level(tab, "First Stretch")
  play(tab, "----")
  tab.click("Next level")
  expect heading(tab) == "Special Delivery" and tally(tab)[0] == "2"
  play(tab, "---")
  expect status(tab) == "Across in 5 moves. It can't be done in fewer!"

  open_level(tab, "First Stretch")
  expect tally(tab)[0] == "0" and tab.is_disabled("Undo") and marks(tab).is_empty()
  tab.click("Levels")
  expect tab.texts(css("#score-0 small")) == ["Par 4, best 4"]
  expect tab.texts(css(".total")) == ["6 of 45 stars"]
}

test "a win still shows after a reload or picking its level, until the level is opened afresh" {
  tab = open_muted()
  play(tab, "----")
  tab.reload()
  open_level(tab, "First Stretch")
  expect status(tab) == "Across in 4 moves. It can't be done in fewer!"
  open_level(tab, "Humpback")
  open_level(tab, "First Stretch")
  tab.reload()
  expect tally(tab)[0] == "0"
}

test "a level that was restarted opens at its start, with nothing to undo" {
  tab = open_muted()
  open_level(tab, "Mind the Mast")
  play(tab, "v-^")
  tab.click("Restart")
  open_level(tab, "Humpback")
  open_level(tab, "Mind the Mast")
  expect tally(tab) == ["0", "7", "0 of 1"] and tab.is_disabled("Undo")
  expect marks(tab).is_empty()
}

test "a tab keeps what it's showing, but opening the level again takes up another tab's move" {
  first = open_muted()
  open_level(first, "Mind the Mast")
  play(first, "v-^")
  second = open_muted()
  expect tally(second)[0] == "3"
  play(second, "-")
  first.reload()
  expect tally(first)[0] == "3"
  open_level(first, "Humpback")
  open_level(first, "Mind the Mast")
  expect tally(first) == ["4", "7", "1 of 1"]
}

test "a mark goes beside the best result, and follows another tab's moves while the list is open" {
  first = open_muted()
  play(first, "----")
  first.click("Undo")
  first.click("Levels")
  expect first.texts(css("#score-0 small, .place")) == ["Par 4, best 4", "3 moves in"]
  expect first.count(css("#score-0 .earned")) == 3
  open_muted().click("Undo")
  expect first.texts(css(".place")) == ["2 moves in"]
}

test "a refusal, a hint, a sketch and the recording don't save over another tab's attempt" {
  first = open_muted()
  play(first, "---")
  second = open_muted()
  second.click("Undo")

  play(first, "v")
  expect first.count(css(".contact")) == 1
  for control in ["Hint", "The landing", "Rub out the sketch", "Watch"] { first.click(control) }
  play(first, "")
  open_level(first, "Humpback")
  open_level(first, "First Stretch")
  expect tally(first)[0] == "2"
}

test "a new tab opens on the level that was last opened, with its attempt" {
  tab = open_muted()
  play(tab, "--")
  open_level(tab, "Humpback")
  expect heading(open_muted()) == "Humpback"
  open_level(tab, "First Stretch")
  expect tally(open_muted()) == ["2", "4", "1 of 1"]
}

test "a tab that missed another's save neither opens an older attempt nor saves over it" {
  tab = open_muted()
  tab.store(:local, "places", `{"moves":{"Humpback":["up"]}}`, is_heard: false)
  if each(true, false) { play(tab, "-") }
  open_level(tab, "Humpback")
  expect tally(tab)[0] == "1"
}

test "while nothing can be saved, a tab still keeps its place on each level" {
  tab = open_muted()
  play(tab, "-")
  tab.set_storage_full(true)
  play(tab, "-")
  open_level(tab, "Humpback")
  play(tab, "^")
  open_level(tab, "First Stretch")
  expect tally(tab)[0] == "2"
}

test "a damaged attempt stops at a refused move or opens at the start, and costs no stars" {
  tab = open_muted()
  play(tab, "----")
  tab.click("Next level")
  (saved, moves) = each(
    (`{"moves":{"First Stretch":["straight","straight","straight","down","straight"]}}`, "3"),
    (`{"moves":{"First Stretch":["straight","sideways"]}}`, "0"),
    ("oops", "0"),
  )
  tab.store(:local, "places", saved)
  tab.reload()
  expect marks(tab) == if moves == "0" { [] } else { ["1: 3 moves in"] }
  open_level(tab, "First Stretch")
  expect tally(tab)[0] == moves
  tab.click("Levels")
  expect tab.texts(css(".total")) == ["3 of 45 stars"]
}

test "a damaged best resets the stars, and the next win starts them afresh" {
  tab = open_muted()
  tab.store(:local, "records", `{"best":{"Humpback":8,"Tall Ship":"x"}}`)
  play(tab, "----")
  tab.click("Levels")
  expect tab.texts(css(".total, #score-3 small")) == ["3 of 45 stars", "Par 8"]
}

test "a bookmark that makes no sense doesn't lose the first level's attempt" {
  first = open_muted()
  play(first, "--")
  first.store(:local, "bookmark", each("oops", `{"level":"Gone","moves":["straight"]}`))
  expect tally(open_muted()) == ["2", "4", "1 of 1"]
}

// These are as the page saved them before each level kept its own attempt.
const old_mast = `{"level":"Mind the Mast","moves":["down","straight","up"]}`
const old_mast_further = `{"level":"Mind the Mast","moves":["down","straight","up","straight"]}`

fn open_after_old_page(shared: Str, own: Str?) -> BrowserTab {
  tab = open_blank_tab()
  tab.store(:local, "muted", "true")
  tab.store(:local, "records", `{"best":{"First Stretch":4}}`)
  tab.store(:local, "bookmark", shared)
  tab.store(:session, "own-bookmark", own)
  tab.visit("/")
  tab
}

test "an older page's results and attempt open, and the attempt survives a visit elsewhere" {
  tab = open_after_old_page(old_mast, each(none, some(old_mast)))
  expect heading(tab) == "Mind the Mast" and tally(tab)[0] == "3"
  open_level(tab, "Humpback")
  tab.reload()
  open_level(tab, "Mind the Mast")
  expect tally(tab) == ["3", "7", "1 of 1"]
  tab.click("Levels")
  expect tab.texts(css(".total")) == ["3 of 45 stars"]
}

test "two older tabs' attempts both survive, and on one level the later is kept" {
  (shared, on_humpback, on_mast) = each(
    (`{"level":"Humpback","moves":["up"]}`, "1", "3"),
    (`{"level":"Mind the Mast","moves":[]}`, "0", "3"),
    (old_mast_further, "0", "4"),
  )
  tab = open_after_old_page(shared, old_mast)
  expect heading(tab) == "Mind the Mast" and tally(tab)[0] == "3"
  open_level(tab, "Humpback")
  expect tally(tab)[0] == on_humpback
  open_level(tab, "Mind the Mast")
  expect tally(tab)[0] == on_mast
}

test "reloading an older tab doesn't bring back an attempt that has since been restarted" {
  first = open_after_old_page(old_mast, old_mast)
  open_muted().click("Restart")
  first.reload()
  expect tally(first)[0] == "3"
  open_level(first, "Humpback")
  open_level(first, "Mind the Mast")
  expect tally(first)[0] == "0"
}

test "a move is kept from a tab that went on running the older page" {
  tab = open_after_old_page(old_mast, old_mast)
  tab.store(:local, "bookmark", old_mast_further)
  tab.reload()
  open_level(tab, "Humpback")
  open_level(tab, "Mind the Mast")
  expect tally(tab)[0] == "4"
}
