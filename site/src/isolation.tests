// Compares the list with a plain model, while two tabs build, share, play and delete levels.
import random
import test_tabs { BrowserTab, css }
import ./span { written }
import ./testing/helpers { add_at, build, heading, marks, open_link, open_muted, pieces, play, tally, your_levels }
import ./testing/samples { first_stretch_with, thing }

with test_tabs

// First Stretch with these further parcels, and a shortest win.
table Course | parcels: List<(Int, Int)> | win: Literal {
  plain      | []                        | "----"
  at_start   | [(3, 3)]                  | "----"
  detour     | [(-1, 3)]                 | "-^^----"
}

data Entry { course: Course, name: Text, best: Int? = none, moves: Int = 0 }

fn Entry.listed(self) -> Text {
  var text = "{@name} | Par {@course.win.size}"
  if @best is some(best) { text.add(", best {best}") }
  if @moves > 0 { text.add(" | {@moves.with_noun("move", "moves")} in") }
  text
}

fn build_and_save(tab: BrowserTab, course: Course, name: Str) {
  build(tab)
  for extra in pieces(tab)[3..] { tab.press_in(extra, "delete") }
  for (x, y) in course.parcels { add_at(tab, "parcel", x, y) }
  tab.type("Name", name)
  tab.click("Save")
}

fn click_in_list(tab: BrowserTab, at: Int, part: Str) {
  tab.click("Levels")
  tab.click(css(".own:nth-child({at + 1}) {part}"))
}

test "nothing that's done to one level changes another's layout, attempt or best" {
  set_time_limit(5m)
  tabs = [open_muted(), open_muted()]
  for tab in tabs { tab.set_frame_rate(4) }
  play(tabs[0], "--")
  var rng = random.new(u64(each(0..4))), model = List<Entry>()
  for _ in 0..16 {
    tab = copy tabs[rng.below(2)]
    course = Course.all[rng.below(3)]
    name = Text(["First Stretch", "Same"][rng.below(2)])
    match (model.find_where(entry => entry.course == course), rng.below(6)) {
      (found, 0..=1) => {
        build_and_save(tab, course, name)
        if found is some(at) { model[at].name = name } else { model.push(Entry { course, name }) }
      }
      (some(at), 2) => {
        click_in_list(tab, at, ".actions :last-child")
        tab.click(css(".confirm button", text: "Delete"))
        tab.click("Close")
        _ = model.remove(at)
      }
      (some(at), 3..=4) => {
        click_in_list(tab, at, ".tile")
        tab.press("r")
        count = if rng.below(2) == 0 { course.win.size } else { 1 + rng.below(3) }
        for bend in written(course.win)[..count] { tab.click(bend.label) }
        model[at].moves = count % course.win.size
        if count == course.win.size { model[at].best = count }
      }
      (found, _) => {
        things = course.parcels.map(((x, y)) => thing(:parcel, x, y))
        open_link(tab, first_stretch_with(name, things))
        entry = if found is some(at) { model[at] } else { Entry { course, name } }
        expect heading(tab) == entry.name and tally(tab)[0] == "{entry.moves}"
        if found is none { model.push(entry) }
      }
    }

    expect your_levels(tabs[rng.below(2)]) == model.map(entry => entry.listed())
  }

  tabs[1].reload()
  expect your_levels(tabs[1]) == model.map(entry => entry.listed())
  expect marks(tabs[1])[0] == "1: 2 moves in"
}
