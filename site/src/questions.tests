// Page tests of a question that's left unanswered, or a tab that's away, while another tab works.
import json
import random
import test_tabs { BrowserTab, css }
import ./testing/helpers {
  add_at, build, build_detour, go_back, heading, open_level, open_link, open_muted, pieces, play,
  press_delete, press_discard, question, save_as, tally, verdict, your_levels,
}
import ./testing/samples { detour, first_stretch_with }
import ./testing/saved { stored, while_away }

with test_tabs

test "a Discard that's unanswered stands through a change, and closes when the draft is saved" {
  (first, second) = (open_muted(), open_muted())
  build_detour(first)
  first.click("Discard")
  build(second)
  add_at(second, "parcel", 0, 2)
  expect question(first) == "Discard this draft?"
  second.click("Save")
  expect question(first) == ""
  open_level(second, "Humpback")
  build(second)
  add_at(second, "parcel", 2, 2)
  build(first)
  expect first.value("Name") == "Humpback"
  expect pieces(first).filter(it => it.starts_with("Parcel"))
    == ["Parcel at 1, 3", "Parcel at 2, 2"]
}

test "a Delete that's unanswered closes when the level is renamed" {
  (first, second) = (open_muted(), open_muted())
  build_detour(first)
  save_as(first, "Detour")
  first.click("Levels")
  first.click("Delete Detour")
  expect question(first) == "Delete “Detour”?"
  open_level(second, "Detour")
  build(second)
  save_as(second, "Keep")
  expect question(first) == ""
  first.click("Close")
  for tab in [first, second] { expect your_levels(tab) == ["Keep | Par 7"] }

  first.click("Levels")
  first.click("Delete Keep")
  expect question(first) == "Delete “Keep”?"
  first.click(css(".confirm button", text: "Delete"))
  expect your_levels(second).is_empty()
}

test "a Delete that's unanswered stands when the level gets a new sky, and a yes removes it" {
  (first, second) = (open_muted(), open_muted())
  build_detour(first)
  save_as(first, "Detour")
  first.click("Levels")
  first.click("Delete Detour")
  open_level(second, "Detour")
  build(second)
  second.type("Sky", "Night")
  second.click("Save")
  expect second.count(css(".stage.night")) == 1 and question(first) == "Delete “Detour”?"
  first.click(css(".confirm button", text: "Delete"))
  first.click("Close")
  for tab in [first, second] {
    expect heading(tab) == "First Stretch" and your_levels(tab).is_empty()
  }
}

test "a link closes either question and removes nothing, and only Delete leaves a notice" {
  is_about_draft = each(true, false)
  tab = open_on_detour(is_from_older_page: false)
  press_to_ask(tab, is_about_draft)
  open_link(tab, detour())
  expect question(tab) == ""
  expect tab.has_text(css("body"), "This page changed before you could answer") != is_about_draft
  Model {}.expect_saved(tab)
}

// What another tab may do meanwhile. Every draft that it begins is Detour, so looks are no guide.
type Deed = change | discard | save | save_as_keep | delete | link | other_link

// The name that Detour's layout is listed under, and what has happened since the question.
data Model {
  name: Text? = "Detour",
  has_draft: Bool = true,
  is_same_draft: Bool = true,
  is_same_level: Bool = true,
}

fn open_draft(tab: BrowserTab) {
  build(tab)
  if verdict(tab) == "Par 4" { add_at(tab, "parcel", -1, 3) }
}

fn Model.act(edit self, tab: BrowserTab, deed: Deed) {
  before = copy @name
  match deed {
    :change => {
      open_draft(tab)
      tab.type("Sky", if tab.value("Sky") == "night" { "Morning" } else { "Night" })
      tab.click("Leave")
      @has_draft = true
    }
    :discard | :save | :save_as_keep => {
      open_draft(tab)
      name = if deed == :save { "Detour" } else { "Keep" }
      if deed == :discard { press_discard(tab) } else { save_as(tab, name) }
      if deed != :discard { @name = name }
      (@has_draft, @is_same_draft) = (false, false)
    }
    :delete => if @name.take() is some(name) { press_delete(tab, name) }
    :link => {
      open_link(tab, detour())
      @name = @name else "Detour"
    }
    :other_link => open_link(tab, first_stretch_with("Other", []))
  }

  if @name != before { @is_same_level = false }
}

fn Model.expect_saved(self, tab: BrowserTab) {
  listed = your_levels(tab).filter(line => line != "Other | Par 4")
  expect listed == if @name is some(name) { ["{name} | Par 7"] } else { [] }
  open_level(tab, "Humpback")
  build(tab)
  expect verdict(tab) == if @has_draft { "Par 7" } else { "Par 8" }
}

// A tab in the workshop, with Detour as both a level and the draft.
fn open_on_detour(is_from_older_page: Bool) -> BrowserTab {
  tab = open_muted()
  if is_from_older_page {
    tab.store(:local, "shelf", json.fill(`{"designs":[?]}`, detour()))
    tab.store(:local, "draft", json.fill(`{"design":?}`, detour()))
  }

  open_link(tab, detour())
  build(tab)
  tab
}

fn press_to_ask(tab: BrowserTab, is_about_draft: Bool) {
  if is_about_draft { return tab.click("Discard") }
  for control in ["Leave", "Levels", "Delete Detour"] { tab.click(control) }
}

fn Model.answer_yes(edit self, tab: BrowserTab, is_about_draft: Bool) {
  tab.click(css(".confirm button", text: if is_about_draft { "Discard" } else { "Delete" }))
  if is_about_draft and @is_same_draft { @has_draft = false }
  if not is_about_draft and @is_same_level { @name = none }
}

test "a question stands just while its draft or level does, and a yes removes only that" {
  set_time_limit(5m)
  (seed, is_about_draft) = (each(0..8), each(true, false))
  (tab, other) = (open_on_detour(is_from_older_page: false), open_muted())
  press_to_ask(tab, is_about_draft)
  wording = question(tab)

  var rng = random.new(u64(seed)), model = Model {}
  for _ in 0..1 + rng.below(3) { model.act(other, Deed.all[rng.below(Deed.all.size)]) }
  is_standing = if is_about_draft { model.is_same_draft } else { model.is_same_level }
  expect wording != "" and question(tab) == if is_standing { wording } else { "" }
  if is_standing { model.answer_yes(tab, is_about_draft) }
  model.expect_saved(other)
}

// The first few leave things looking just as they were.
fn histories() -> List<List<Deed>> {
  var rng = random.new(1)
  round_trips: List<List<Deed>> = [
    [:discard, :change, :change],
    [:save_as_keep, :save, :change, :change],
    [:delete, :link],
    [:delete, :save],
    [:change, :change, :link],
  ]

  round_trips + List.filled_by(5, _ => List.filled_by(3, _ => Deed.all[rng.below(Deed.all.size)]))
}

fn miss(tab: BrowserTab, history: [Deed], is_heard: Bool) -> Model {
  var model = Model {}
  while_away(tab, is_heard, other => {
    for deed in history { model.act(other, deed) }
  })

  model
}

test "a tab that was away ends a question or a try just when it would have if it had been there" {
  set_time_limit(5m)
  history = histories()[each(0..10)]
  (trying, discarding, deleting) = (open_on_detour(each(true, false)), open_muted(), open_muted())
  trying.click("Try it")
  play(trying, "-^")
  build(discarding)
  discarding.click("Discard")
  for control in ["Levels", "Delete Detour"] { deleting.click(control) }

  model = miss(trying, history, is_heard: true)
  expect (question(discarding) != "") == model.is_same_draft
  expect (question(deleting) != "") == model.is_same_level
  expect trying.is_visible("Trying your draft") == model.is_same_draft
  if model.is_same_draft { go_back(trying) } else { open_draft(trying) }
  trying.click("Try it")
  expect tally(trying)[0] == if model.is_same_draft { "2" } else { "0" }
}

test "a yes that comes before the tab has heard anything removes only what was asked about" {
  set_time_limit(5m)
  (number, is_about_draft) = (each(0..10), each(true, false))
  tab = open_on_detour(number % 2 == 0)
  press_to_ask(tab, is_about_draft)
  var model = miss(tab, histories()[number], is_heard: false)
  model.answer_yes(tab, is_about_draft)
  model.expect_saved(open_muted())
}

test "a tab that hasn't heard of a new draft neither changes it nor saves the old one" {
  tab = open_muted()
  build_detour(tab)
  while_away(tab, is_heard: false, steps: other => {
    build(other)
    press_discard(other)
    open_level(other, "Humpback")
    build(other)
  })

  saved = stored(tab)
  tab.click(each("Save", "Undo", "Try it", "Add rock", "Move up", "Remove"))
  expect stored(tab) == saved and heading(tab) == "First Stretch" and tab.is_visible("Levels")
}
