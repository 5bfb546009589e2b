import random
import test_tabs { BrowserTab, css, wait }
import ./levels { levels }
import ./testing/helpers { drawn_span, open_level, open_muted, play, status, tally }

with test_tabs

test "a win at par earns three stars, and leads to the next level" {
  tab = open_muted()
  play(tab, "----")
  expect status(tab) == "Across in 4 moves. It can't be done in fewer!"
  expect tab.count(css(".result .earned")) == 3 and tab.is_focused("Next level")
  tab.press("up")
  expect tally(tab)[0] == "4"

  tab.click("Next level")
  expect tab.texts(css("h2")) == ["Special Delivery"] and tally(tab) == ["0", "5", "0 of 1"]
  expect drawn_span(tab) == "0.0,0.0 50.0,-86.6 0.0,-173.2 50.0,-259.8"
  expect tab.is_disabled("Undo")
}

test "the list shows the best win on each level, even after a worse one and a reload" {
  tab = open_muted()
  play(tab, "----")
  tab.click("Next level")
  play(tab, "---^---")
  tab.click("Restart")
  play(tab, "-----^---")
  expect tab.count(css(".result .earned")) == 1 and tab.is_visible("Your best is 7.")

  tab.reload()
  tab.click("Levels")
  expect tab.texts(css(".total")) == ["5 of 45 stars"]
  expect tab.texts(css(".score small"))[..3] == ["Par 4, best 4", "Par 5, best 7", "Par 7"]
  expect tab.count(css("#score-1 .earned")) == 2 and tab.count(css("#score-2 .earned")) == 0
}

test "wins in two tabs are both kept" {
  (first, second) = (open_muted(), open_muted())
  open_level(second, "Special Delivery")
  play(first, "---")
  play(second, "-^---")
  play(first, "-")
  second.click("Levels")
  expect second.texts(css(".total")) == ["6 of 45 stars"]
}

test "a reload comes back to the attempt, which can still be undone" {
  tab = open_muted()
  open_level(tab, "Mind the Mast")
  play(tab, "v-^-")
  tab.click("Undo")
  wait(1s)
  before = drawn_span(tab)
  tab.reload()
  expect drawn_span(tab) == before and tally(tab) == ["3", "7", "1 of 1"]
  tab.click("Undo")
  expect tally(tab)[0] == "2"
  tab.click("Restart")
  tab.reload()
  expect tally(tab) == ["0", "7", "0 of 1"]
}

test "a reload keeps this tab's attempt, though another tab has opened a level since" {
  first = open_muted()
  open_level(first, "The Narrows")
  play(first, "^-^v^^---")
  open_level(open_muted(), "Humpback")
  first.reload()
  expect first.texts(css("h2")) == ["The Narrows"] and tally(first)[0] == "9"
}

type Step = feed(Bend) | undo | restart | open(Int) | reload | new_tab

// Which tab takes each step. Reloads are slow, so there are a few long runs.
fn turns_for(seed: u64) -> List<(Int, Step)> {
  var rng = random.new(seed)
  List.filled_by(25, _ => {
    step: Step = match rng.below(9) {
      0..=2 => :feed(Bend.all[rng.below(3)])
      3 => :undo
      4 => :restart
      5 => :open(rng.below(3))
      6 => :new_tab
      else => :reload
    }

    (rng.below(2), step)
  })
}

fn shown_attempt(tab: BrowserTab) -> (List<Text>, Text?) {
  (tab.texts(css("h2, .tally dd")), tab.attribute(css(".stage"), "aria-label"))
}

test "however two tabs take turns, each keeps its attempt, and opening takes up the latest" {
  set_time_limit(120s)
  var tabs: List<BrowserTab> = [open_muted()]
  tabs[0].click("Straight")
  tabs.push(open_muted())
  var latest = shown_attempt(tabs[0])

  // By name, each level that the last move, Undo or Restart on it left part-way.
  var part_way = Map.of([latest], shown => (shown.0[0], shown))
  for (mine, step) in turns_for(u64(each(0..10))) + [(0, Step.reload), (1, Step.reload)] {
    tab = copy tabs[mine]
    before = tabs.map(each_tab => shown_attempt(each_tab))
    match step {
      :feed(bend) => if tab.count(css(".feeds")) == 1 { tab.click(bend.label) }
      :undo => tab.press("left")
      :restart => tab.press("r")
      :open(index) => {
        name = levels[index].name
        open_level(tab, name)
        expected = if name == before[mine].0[0] { some(before[mine]) } else { part_way.get(name) }
        if expected is none {
          expect tally(tab)[0] == "0"
        } else {
          expect shown_attempt(tab) == expected
        }
      }
      :reload => {
        tab.reload()
        expect shown_attempt(tab) == before[mine]
      }
      :new_tab => {
        tab.close()
        tabs[mine] = open_muted()
        expect shown_attempt(tabs[mine]) == latest
      }
    }

    if shown_attempt(tabs[mine]) != before[mine] {
      latest = shown_attempt(tabs[mine])
      if step is :feed(_) | :undo | :restart {
        part_way[latest.0[0]] = latest
        if tab.count(css(".result")) == 1 { _ = part_way.swap_remove(latest.0[0]) }
      }
    }

    expect shown_attempt(tabs[1 - mine]) == before[1 - mine]
  }
}

// Results are saved under the levels' names, so renaming a level would take away its stars.
test "results that players have already saved still count, on every level" {
  tab = open_muted()
  saved = """
    \{"best": \{
      "First Stretch": 4, "Special Delivery": 5, "Mind the Mast": 7, "Humpback": 8,
      "Market Day": 11, "Tail Chaser": 10, "Tall Ship": 13, "Air Mail": 14, "Harbor Traffic": 13,
      "The Regatta": 15, "Lamplighter": 11, "Smugglers' Rock": 17, "Night Freight": 16,
      "The Narrows": 35, "Last Post": 30
    }}
    """
  tab.store(:local, "records", saved)
  tab.reload()
  tab.click("Levels")
  expect tab.texts(css(".total")) == ["42 of 45 stars"]
}

test "a saved attempt stops at a move that the rules refuse" {
  tab = open_muted()
  tab.store(
    :local,
    "bookmark",
    `{"level":"First Stretch","moves":["straight","straight","straight","down","straight"]}`,
  )
  tab.reload()
  expect tally(tab) == ["3", "4", "1 of 1"]
}

test "a saved attempt that makes no sense is ignored" {
  tab = open_muted()
  tab.store(:local, "bookmark", each("oops", `{"level":"Gone","moves":["straight"]}`))
  tab.reload()
  expect tab.texts(css("h2")) == ["First Stretch"] and tally(tab)[0] == "0"
}

test "every level can be won with the buttons, for all the stars" {
  set_time_limit(5m)
  tab = open_muted()
  tab.set_frame_rate(4)
  for index, level in levels {
    if index > 0 { tab.click("Next level") }
    for bend in level.recording { tab.click(bend.label) }
    wait(1s)
  }

  tab.click("See all levels")
  expect tab.texts(css(".total")) == ["45 of 45 stars"]
}
