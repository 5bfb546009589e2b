// Plays a level's recording. It has a game of its own, so the player's attempt waits untouched,
// and a recording never earns a star.
import ./game { Game }
import ./motion
import ./sound
import ./span { Bend }

// This stays on its last move until the player goes back to their attempt.
pub var game: Game? = none
pub live is_on = @game is not none

pub action play(start: Game, moves: List<Bend>) {
  restart if running

  var playing = start
  @game = playing
  for bend in moves {
    await sleep(1s)
    next = playing.after(bend) else panic("no move of a recording is refused")
    motion.feed(playing.span, bend)
    sound.move(bend, playing, next)
    playing = next
    @game = playing
  }
}

pub fn stop() {
  play.stop()
  @game = none
}
