// The list of levels. All of them are open from the start.
import icons { Icon }
import widgets/dialog { Dialog }
import ./level { Chapter }
import ./playable { Playable, built_in }
import ./progress
import ./records { most_stars }
import ./result { Stars }
import ./session
import ./stage { Thumbnail }

pub view LevelPicker(on.close) {
  <Dialog class="picker" aria-label="Levels" on.close={on.close()}>
    <header>
      <h2>"Levels"</h2>
      <p class="total">"{progress.total_stars} of {built_in.size * most_stars} stars"</p>
      <button class="ghost icon" aria-label="Close" on.click={on.close()}>
        <Icon name={icons.x}/>
      </button>
    </header>
    for chapter in Chapter.all {
      <h3>{chapter.title}</h3>
      <div class="tiles">
        for index, playable in built_in if playable.level.chapter == chapter key index {
          <Tile
            playable={playable}
            index={index}
            on.pick={
              if playable.key != session.playable.key { session.open(playable) }
              on.close()
            }
          />
        }
      </div>
    }
  </Dialog>
}

view Tile(playable: Playable, index: Int, on.pick) {
  level = playable.level
  is_current = playable.key == session.playable.key
  par = "Par {level.par()}"
  score = if progress.best(playable) is some(best) { "{par}, best {best}" } else { par }
  moves_in = progress.moves_in(playable)

  <button
    class="plain tile"
    aria-label={level.name}
    aria-describedby="score-{index}"
    aria-current={if is_current { "true" }}
    autofocus={is_current}
    on.click={on.pick()}
  >
    <Thumbnail level={level}/>
    <strong>"{index + 1}. {level.name}"</strong>
    <span class="score" id="score-{index}">
      <small>{score}</small><Stars earned={progress.stars(playable)}/>
      if moves_in > 0 {
        <span class="place">"{moves_in.with_noun("move", "moves")} in"</span>
      }
    </span>
  </button>
}
