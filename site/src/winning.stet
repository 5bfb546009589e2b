// What it means to win, stated for proofs alone. The game and the searches are held to this.
import ./contact { Obstacle, is_clear }
import ./span { Bend, Point, Span }

// Everything that decides how a game can go on.
pub spec data Position { bends: [Bend], waiting: [Point], obstacles: [Obstacle], landing: Point }

// The bends after a move.
pub spec fn shifted(bends: [Bend], bend: Bend) -> [Bend] {
  if bends.is_empty() { [] } else { [bend] + bends[..bends.size - 1] }
}

// Whether a span with these bends touches nothing.
pub spec fn fits(bends: [Bend], obstacles: [Obstacle]) -> Bool {
  opaque
  any span: Span { span.bends == bends and is_clear(span, obstacles) }
}

// Whether a span with these bends has its tip on the point.
pub spec fn reaches(bends: [Bend], point: Point) -> Bool {
  opaque
  any span: Span { span.bends == bends and span.joints[bends.size + 1] == point }
}

pub spec fn Position.is_won(self) -> Bool { @waiting.is_empty() and reaches(@bends, @landing) }

pub spec fn Position.allows(self, bend: Bend) -> Bool {
  not @is_won() and fits(shifted(@bends, bend), @obstacles)
}

pub spec fn Position.after(self, bend: Bend) -> Position {
  bends = shifted(@bends, bend)
  Position { ..self, bends, waiting: @waiting.filter(parcel => not reaches(bends, parcel)) }
}

// Whether these moves win, with none of them refused and none left over.
pub spec fn Position.is_won_by(self, moves: [Bend]) -> Bool {
  bend = moves.first() else return @is_won()
  @allows(bend) and @after(bend).is_won_by(moves[1..])
}

// Whether these moves lead from one position to the other, with none refused.
pub spec fn leads_to(from: Position, moves: [Bend], to: Position) -> Bool {
  bend = moves.first() else return from == to
  from.allows(bend) and leads_to(from.after(bend), moves[1..], to)
}

// The moves that come before the first one that isn't allowed.
pub spec fn Position.allowed_part(self, moves: [Bend]) -> [Bend] {
  bend = moves.first() else return []
  if @allows(bend) { [bend] + @after(bend).allowed_part(moves[1..]) } else { [] }
}

// Any number of moves. A List has a limit, which a proof would have to keep within.
pub spec data Run { moves: [Bend] }

pub spec fn Position.can_be_won(self) -> Bool {
  any run: Run { @is_won_by(run.moves) }
}

// Whether feeding these moves turns one shape into the other, with none refused, even past a win.
pub spec fn makes(from: [Bend], moves: [Bend], to: [Bend], obstacles: [Obstacle]) -> Bool {
  bend = moves.first() else return from == to
  fits(shifted(from, bend), obstacles) and makes(shifted(from, bend), moves[1..], to, obstacles)
}

pub spec fn can_make(from: [Bend], to: [Bend], obstacles: [Obstacle]) -> Bool {
  any run: Run { makes(from, run.moves, to, obstacles) }
}

pub proof fn is_a_win(position: Position, run: Run) {
  require position.is_won_by(run.moves)
  claim position.can_be_won()
}

pub proof fn one_move_further(from: Position, moves: [Bend], to: Position, bend: Bend) {
  require leads_to(from, moves, to) and to.allows(bend)
  claim leads_to(from, moves + [bend], to.after(bend))

  if moves.first() is some(first) { one_move_further(from.after(first), moves[1..], to, bend) }
}

pub proof fn ends_in_a_win(from: Position, moves: [Bend], to: Position) {
  require leads_to(from, moves, to) and to.is_won()
  claim from.is_won_by(moves)

  if moves.first() is some(first) { ends_in_a_win(from.after(first), moves[1..], to) }
}

pub proof fn are_all_allowed(from: Position, moves: [Bend], to: Position) {
  require leads_to(from, moves, to)
  claim from.allowed_part(moves) == moves and from.is_won_by(moves) == to.is_won()

  if moves.first() is some(first) { are_all_allowed(from.after(first), moves[1..], to) }
}

pub proof fn lead_one_way(from: Position, moves: [Bend], a: Position, b: Position) {
  require leads_to(from, moves, a) and leads_to(from, moves, b)
  claim a == b

  if moves.first() is some(first) { lead_one_way(from.after(first), moves[1..], a, b) }
}

pub proof fn bends_decide_joints(a: Span, b: Span) {
  require a.bends == b.bends
  claim a == b

  prove every joint in 0..a.joints.size { a.joints[joint] == b.joints[joint] }
}

pub proof fn fits_if_clear(span: Span, obstacles: [Obstacle]) {
  claim fits(span.bends, obstacles) == is_clear(span, obstacles)

  prove every other: Span {
    if other.bends == span.bends { other == span }
  } by {
    bends_decide_joints(other, span)
  }
}

pub proof fn reaches_its_tip(span: Span) {
  claim every point: Point { reaches(span.bends, point) == (span.tip() == point) }

  prove every other: Span {
    if other.bends == span.bends { other == span }
  } by {
    bends_decide_joints(other, span)
  }
}
