// What the browser remembers between visits.
import json { Json }
import storage
import ./attempt { Attempt }
import ./level { Level }
import ./levels { levels }
import ./records { Records }
import ./span { Bend }

// The attempt that was last played. Its moves are played again when the page opens, so a saved
// attempt can't put the span anywhere that the rules wouldn't.
pub data Bookmark { level: Text = "", moves: List<Bend> = [] }
Bookmark is Json

live records = storage.slot("records", Records {})
live bookmark = storage.slot("bookmark", Bookmark {})

pub fn best(level: Level) -> Int? { @records.value.best.get(level.name) }
pub fn stars(level: Level) -> Int { @records.value.stars(level.name, level.par()) }
pub live total_stars = levels.sum(level => stars(level))

// This takes the player's own attempt, so a recording can't earn anything.
pub fn add_win(attempt: Attempt) {
  proved require attempt.game.position().is_won()

  @records.change(it => it.add_win(levels[attempt.level_index].name, attempt.game.moves.size))
}

pub fn last_attempt() -> Bookmark { @bookmark.value }

pub fn keep_attempt(level: Level, moves: [Bend]) {
  @bookmark.set(Bookmark { level: level.name, moves })
}
