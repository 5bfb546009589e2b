// The game that's being played, and everything that a player can do to it.
import ./contact { Contact }
import ./game { Game }
import ./levels { levels }
import ./motion
import ./span { Bend }

pub data Refusal { bend: Bend, contact: Contact }

pub var level_index = 0
pub live level = levels[@level_index]
pub var game = new_game(0)

// The move that was just refused. It stays marked until the player does something else.
pub var refusal: Refusal? = none

fn new_game(index: Int) -> Game {
  Game.start(levels[index]) else panic("every level is proved to have a recording, so it starts")
}

pub fn feed(bend: Bend) {
  before = copy @game
  match @game.feed(bend) {
    :moved => {
      @refusal = none
      motion.feed(before.span, bend)
    }
    :refused(contact) => {
      @refusal = Refusal { bend, contact }
      motion.recoil(before.span, bend)
    }
    :already_won => {}
  }
}
