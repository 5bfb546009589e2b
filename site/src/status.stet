// What the panel says about the game.
import icons { Icon }
import ./levels { levels }
import ./replay
import ./session { Hint, Refusal }

const no_way_across = "There's no way across from here. Undo to back out."
const every_move_refused = "Every move from here is refused. Undo to back out."

pub view LevelHeading() {
  <hgroup class.trying={session.is_trying}>
    <p class="eyebrow">
      match session.playable.origin {
        :built_in(index) => "Level {index + 1} of {levels.size}"
        :yours(_) => "One of your levels"
        :draft => "Trying your draft"
      }
    </p>
    <h2 class.chosen-name={session.playable.origin is not :built_in(_)}>{session.level.name}</h2>
    <p class="advice">{session.level.advice}</p>
  </hgroup>
}

pub view Tally() {
  live total = session.level.parcels.size

  <dl class="tally">
    <div><dt>"Moves"</dt><dd>{session.game.moves.size}</dd></div>
    <div><dt>"Par"</dt><dd>{session.level.par()}</dd></div>
    <div><dt>"Parcels"</dt><dd>"{@total - session.game.waiting.size} of {@total}"</dd></div>
  </dl>
}

pub view Status() {
  words = message()
  is_dead_end = words == no_way_across or words == every_move_refused

  <p
    role="status"
    class="message"
    class.refused={session.refusal is not none}
    class.dead-end={is_dead_end}
  >
    if is_dead_end { <Icon name={icons.triangle_alert}/> }
    {words}
  </p>
}

fn message() -> Text {
  game = session.game
  if replay.is_on {
    return "This is the recorded crossing. Your own attempt is kept as it was."
  }

  if session.refusal is some(refusal) { return explain(refusal) }
  if session.hint is some(hint) { return advise(hint) }
  if game.is_stuck() { return every_move_refused }
  if not session.can_be_won { return no_way_across }
  if game.is_won() { return praise(game.moves.size, session.level.par()) }
  if game.waiting.is_empty() {
    return "That's all the parcels. Now rest the tip on the landing."
  }

  left = game.waiting.size.with_noun("parcel", "parcels")
  if game.span.tip() == game.landing {
    return "That's the landing, but there's still {left} to hook."
  }

  "Hook {left} with the tip, then reach the landing."
}

fn advise(hint: Hint) -> Text {
  match hint {
    :next(bend, moves_left) =>
      "Feed {bend.label}. The shortest way from here takes {moves_left.with_noun("move", "moves")}."
    :dead_end => no_way_across
  }
}

fn praise(moves: Int, par: Size) -> Text {
  if moves <= par { return "Across in {moves} moves. It can't be done in fewer!" }
  "Across in {moves} moves, which is {moves - par} over par."
}

fn explain(refusal: Refusal) -> Text {
  trouble = match refusal.contact.culprit {
    :itself => "cross itself"
    :obstacle(obstacle) => "hit {obstacle.kind.phrase}"
  }

  "{refusal.bend.label} is refused: the span would {trouble}."
}
