// The list of levels. All of them are open from the start.
import icons { Icon }
import widgets/dialog { Dialog }
import ./design { Design, unsolved }
import ./draft
import ./level { Chapter, Level }
import ./playable { Playable, built_in, solved }
import ./progress
import ./questions
import ./records { most_stars }
import ./result { Stars }
import ./session
import ./share { ShareDialog }
import ./stage { Thumbnail }
import ./yours

pub view LevelPicker(on.close) {
  fn pick(playable: Playable) {
    if playable.key != session.playable.key { session.open(playable) }
    on.close()
  }

  <Dialog class="picker" aria-label="Levels" on.close={on.close()}>
    <header>
      <h2>"Levels"</h2>
      <button
        class="small build"
        on.click={
          draft.open()
          on.close()
        }
      >
        <Icon name={icons.hammer}/>"Build a level"
      </button>
      <p class="total">"{progress.total_stars} of {built_in.size * most_stars} stars"</p>
      <button class="ghost icon" aria-label="Close" on.click={on.close()}>
        <Icon name={icons.x}/>
      </button>
    </header>
    for chapter in Chapter.all {
      <h3>{chapter.title}</h3>
      <div class="tiles">
        for index, playable in built_in if playable.level.chapter == chapter key index {
          <Tile
            level={playable.level}
            title="{index + 1}. {playable.level.name}"
            index={index}
            is_current={playable.key == session.playable.key}
            on.click={pick(playable)}
          >
            <Score playable={playable}/>
          </Tile>
        }
      </div>
    }
    <YourLevels on.pick={pick(value)}/>
  </Dialog>
}

// Each of the player's levels that has been searched for its par, or none if it can't be won.
var searched = Map<Design, Playable?>()

// A large level takes a moment to search, so a long list is filled in while it's showing.
fn search_all() {
  began = Clock.monotonic()
  for design in copy yours.designs {
    if @searched.has(design) { continue }
    if Clock.monotonic() - began > 300ms { _ = await Window.next_frame() }
    @searched[design] = solved(design)
  }
}

view YourLevels(on.pick: Playable) {
  var sharing: Design? = none

  // Only damaged storage can hold a level that can't be won.
  live listed = yours.designs.filter(design => @searched.get(design) is not some(none))

  task search {
    restart on yours.designs

    await search_all()
  }

  <h3>"Your levels"</h3>
  <div class="tiles yours" tabindex="-1">
    for i, design in @listed key design.layout.key() {
      <div class="own">
        <Tile
          level={unsolved(design)}
          title={design.name}
          index={built_in.size + i}
          is_current={design.layout.key() == session.playable.key}
          on.click={if solved(design) is some(playable) { on.pick(playable) }}
        >
          if @searched.get(design) is some(some(playable)) {
            <Score playable={playable}/>
          } else {
            <small>"Finding its par…"</small>
          }
        </Tile>
        <div class="actions">
          <button class="small" aria-label="Share {design.name}" on.click={@sharing = design}>
            "Share"
          </button>
          <button
            class="small"
            aria-label="Delete {design.name}"
            on.click={questions.ask_to_delete(design)}
          >
            "Delete"
          </button>
        </div>
      </div>
    }
  </div>
  if @listed.is_empty() {
    <p class="none-yet">"None yet. Build a level, or open a link from a friend."</p>
  }
  if @sharing is some(design) {
    <ShareDialog design={design} on.close={@sharing = none}/>
  }
}

view Tile(level: Level, title: Str, index: Int, is_current: Bool, children: view(), ...button) {
  <button
    class="plain tile"
    aria-label={level.name}
    aria-describedby="score-{index}"
    aria-current={if is_current { "true" }}
    autofocus={is_current}
    ...
  >
    <Thumbnail level={level}/>
    <strong>{title}</strong>
    <span class="score" id="score-{index}">children()</span>
  </button>
}

view Score(playable: Playable) {
  par = "Par {playable.level.par()}"
  score = if progress.best(playable) is some(best) { "{par}, best {best}" } else { par }
  moves_in = progress.moves_in(playable)

  <small>{score}</small><Stars earned={progress.stars(playable)}/>
  if moves_in > 0 {
    <span class="place">"{moves_in.with_noun("move", "moves")} in"</span>
  }
}
