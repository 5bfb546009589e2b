// Why `Chart.can_be_won` gives the right answer. A state is a shape's number, and a bit for each
// parcel that has been hooked.
part of chart

spec fn unhooked(parcels: [Point], hooked: u32) -> [Point] {
  last = parcels.last() else return []
  rest = unhooked(parcels[..parcels.size - 1], hooked)
  if has_bit32(hooked, parcels.size - 1) { rest } else { rest + [last] }
}

proof fn none_hooked(parcels: [Point]) {
  claim unhooked(parcels, 0) == parcels

  if parcels.size > 0 { none_hooked(parcels[..parcels.size - 1]) }
}

proof fn none_left(parcels: [Point], hooked: u32) {
  claim unhooked(parcels, hooked).is_empty() == every k in 0..parcels.size { has_bit32(hooked, k) }

  if parcels.size > 0 { none_left(parcels[..parcels.size - 1], hooked) }
}

proof fn more_hooked(parcels: [Point], before: u32, after: u32, bends: [Bend]) {
  require every k in 0..parcels.size {
    has_bit32(after, k) == (has_bit32(before, k) or reaches(bends, parcels[k]))
  }

  claim unhooked(parcels, after)
    == unhooked(parcels, before).filter(parcel => not reaches(bends, parcel))

  if parcels.size > 0 {
    more_hooked(parcels[..parcels.size - 1], before, after, bends)
  }
}

spec fn position_of(chart: Chart, game: Game, state: (Int, u32)) -> Position {
  require 0 <= state.0 < chart.shapes.size

  Position {
    ..game.position(),
    bends: chart.shapes[state.0].bends,
    waiting: unhooked(game.waiting, state.1),
  }
}

spec fn are_hooks(hooks: [u32], chart: Chart, game: Game) -> Bool {
  game.waiting.size < 32
    and game.obstacles == chart.obstacles
    and hooks.size == chart.shapes.size
    and every i in 0..hooks.size {
      every k in 0..32 {
        has_bit32(hooks[i], k)
          == (k < game.waiting.size and game.waiting[k] == chart.shapes[i].tip())
      }
    }
}

// The state is a real one, and if it can be won then so can the game.
spec fn is_on_the_way(chart: Chart, game: Game, state: (Int, u32)) -> Bool {
  0 <= state.0 < chart.shapes.size
    and (every k in 0..32 { k < game.waiting.size or not has_bit32(state.1, k) })
    and (if position_of(chart, game, state).can_be_won() { game.position().can_be_won() })
}

spec fn is_explored(
  chart: Chart,
  game: Game,
  hooks: [u32],
  found: [(Int, u32)],
  state: (Int, u32),
) -> Bool {
  0 <= state.0 < chart.shapes.size
    and not position_of(chart, game, state).is_won()
    and every exit in chart.exits[state.0] {
      0 <= exit < hooks.size and found.has((exit, state.1 | hooks[exit]))
    }
}

spec fn place_of(state: (Int, u32), shapes: Int) -> Int { Int(state.1) * shapes + state.0 }

proof fn places_differ(a: (Int, u32), b: (Int, u32), shapes: Int) {
  require 0 <= a.0 < shapes and 0 <= b.0 < shapes and place_of(a, shapes) == place_of(b, shapes)
  claim a == b
}

spec fn are_marked(seen: [Bool], found: [(Int, u32)], shapes: Int) -> Bool {
  every place in 0..seen.size {
    if seen[place] {
      any state in found { place_of(state, shapes) == place }
    }
  }
}

proof fn wins_by_a_move(position: Position, bend: Bend) {
  require fits(shifted(position.bends, bend), position.obstacles)
    and position.after(bend).can_be_won()
  claim position.can_be_won()

  if position.is_won() {
    is_a_win(position, Run { moves: [] })
  } else {
    prove every run: Run {
      if position.after(bend).is_won_by(run.moves) { position.can_be_won() }
    } by {
      is_a_win(position, Run { moves: [bend] + run.moves })
    }
  }
}

proof fn is_won_when_all_hooked(chart: Chart, game: Game, state: (Int, u32), all_hooked: u32) {
  require is_on_the_way(chart, game, state)
  require game.waiting.size < 32 and all_hooked == (u32(1) << game.waiting.size) - 1
  claim position_of(chart, game, state).is_won()
    == (state.1 == all_hooked and chart.shapes[state.0].tip() == game.landing)
  claim if position_of(chart, game, state).is_won() { game.position().can_be_won() }

  reaches_its_tip(chart.shapes[state.0])
  none_left(game.waiting, state.1)
  if position_of(chart, game, state).is_won() {
    is_a_win(position_of(chart, game, state), Run { moves: [] })
  }
}

// Taking an exit and hooking its parcels is a move of the game.
proof fn is_a_move(
  chart: Chart,
  game: Game,
  hooks: [u32],
  state: (Int, u32),
  exit: Int,
  bend: Bend,
) {
  require are_hooks(hooks, chart, game) and 0 <= state.0 < chart.shapes.size
  require is_exit(exit, chart.shapes[state.0], bend, chart.shapes)
  claim position_of(chart, game, (exit, state.1 | hooks[exit]))
    == position_of(chart, game, state).after(bend)

  reaches_its_tip(chart.shapes[exit])
  more_hooked(game.waiting, state.1, state.1 | hooks[exit], chart.shapes[exit].bends)
}

proof fn takes_an_exit(chart: Chart, game: Game, hooks: [u32], state: (Int, u32), exit: Int) {
  require are_hooks(hooks, chart, game) and is_on_the_way(chart, game, state)
  require chart.exits[state.0].has(exit)
  claim 0 <= exit < hooks.size and is_on_the_way(chart, game, (exit, state.1 | hooks[exit]))

  if Bend.all.first_where(bend => is_exit(exit, chart.shapes[state.0], bend, chart.shapes))
      is some(bend) {
    is_a_move(chart, game, hooks, state, exit, bend)
    if position_of(chart, game, state).after(bend).can_be_won() {
      wins_by_a_move(position_of(chart, game, state), bend)
    }
  }
}

// No moves lead out of a group of states that have all been explored, and none of those is won.
proof fn never_wins(
  chart: Chart,
  game: Game,
  hooks: [u32],
  found: [(Int, u32)],
  at: (Int, u32),
  moves: [Bend],
) {
  require are_hooks(hooks, chart, game) and found.has(at)
  require every state in found { is_explored(chart, game, hooks, found, state) }
  claim not position_of(chart, game, at).is_won_by(moves)

  if moves.first() is some(bend) {
    if chart.exits[at.0].first_where(exit => is_exit(exit, chart.shapes[at.0], bend, chart.shapes))
        is some(exit) {
      is_a_move(chart, game, hooks, at, exit, bend)
      never_wins(chart, game, hooks, found, (exit, at.1 | hooks[exit]), moves[1..])
    }
  }
}
