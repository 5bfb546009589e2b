// A try plays the draft in the open level's place. This file has its whole life, in order.
//
// session.stet plays a try as it does any attempt, but hands this file whatever it would otherwise
// have saved or opened. So nothing of a try gets to the browser's storage.
import ./attempt { Attempt }
import ./playable { Playable }
import ./session
import ./span { Bend }

// The open level's attempt, which waits here for as long as the try lasts.
pub var waiting: Attempt? = none

// What the next try carries on from.
var moves: List<Bend> = []

pub fn begin(drafted: Playable) {
  if not session.is_trying { @waiting = session.attempt }
  session.load(Attempt.resumed(drafted, @moves))

  // If the draft now refuses one of those moves, feeding it shows why the try stops short.
  if @moves.get(session.attempt.game.moves.size) is some(bend) { session.feed(bend) }
}

// Follows a move, Undo or Restart. Until then, moves that the draft now refuses are kept too.
pub fn keep_moves(played: [Bend]) { @moves = played }

// A level that's opened meanwhile, by a link or in place of a deleted one, waits behind the try.
pub fn open_behind(take opened: Attempt) { @waiting = opened }

// Brings back the open level, if there's a try. After a win, the next try begins at the start.
pub fn end() {
  opened = @waiting.take() else return
  if session.attempt.game.is_won() { @moves = [] }
  session.load(opened)
}

// The draft has been saved or discarded, so its moves mustn't carry on into another's try.
pub fn end_for_good() {
  end()
  @moves = []
}
