// What the browser remembers between visits.
import json { Json }
import storage
import ./level { Level }
import ./levels { levels }
import ./records { Records }
import ./span { Bend }

// The attempt that was last played. Its moves are played again when the page opens, so a saved
// attempt can't put the span anywhere that the rules wouldn't.
pub data Bookmark { level: Text = "", moves: List<Bend> = [] }
Bookmark is Json

live records = storage.slot("records", Records {})
live bookmark = storage.slot("bookmark", Bookmark {})

pub fn best(level: Level) -> Int? { @records.value.best.get(level.name) }
pub fn stars(level: Level) -> Int { @records.value.stars(level.name, level.par()) }
pub live total_stars = levels.sum(level => stars(level))

pub fn add_win(level: Level, moves: Int) { @records.change(it => it.add_win(level.name, moves)) }

pub fn last_attempt() -> Bookmark { @bookmark.value }

pub fn keep_attempt(level: Level, moves: [Bend]) {
  @bookmark.set(Bookmark { level: level.name, moves })
}
