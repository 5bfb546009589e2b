import ./design { Design, Proposal, Thing, design_of, unsolved }
import ./game { completes }
import ./levels { levels }
import ./span { written }
import ./testing/samples { detour, first_stretch_with, random_design, thing }
import ./testing/survey { survey_of }

fn verdict_with(things: [Thing]) -> Verdict {
  verdict_on(unsolved(first_stretch_with("A", things)))
}

fn verdict_with_mast_at(x: Int, y: Int) -> Verdict {
  var proposal: Proposal = design_of(levels[0])
  proposal.layout.things = [thing(:parcel, 4, 2), thing(:mast, x, y)]
  verdict_on(unsolved(Design.of(proposal) else panic("that's past the limits")))
}

test "a level that can be won gets a shortest win" {
  expect verdict_with([]) == :par(written("----"))
  expect verdict_on(unsolved(detour())) == :par(written("-^^----"))
  expect verdict_with([thing(:parcel, 3, 3)]) == :par(written("----"))
}

test "a level that can't be won gets the first reason that applies" {
  expect verdict_with([thing(:parcel, 2, 2)]) == :out_of_reach([Point { x: 2, y: 2 }])
  expect verdict_with([thing(:parcel, 6, 0)]) == :no_way_across
  expect verdict_with_mast_at(5, 0) == :out_of_reach([Point { x: 8, y: 0 }])
  expect verdict_with_mast_at(1, 1) is :touching(Contact { at: Point { x: 1, y: 1 }, .. })
}

// Returns which of the four verdicts it is.
fn expect_as_surveyed(level: Level) -> Int {
  verdict = verdict_on(level)
  start = Game.start(level) else {
    expect verdict is :touching(_)
    return 0
  }

  survey = survey_of(start)
  tips = Set.of(survey.next.flat_map(next => next.map(place => survey.games[place].span.tip())))
  missed = (level.parcels + [level.landing]).filter(target => not tips.has(target))
  if not missed.is_empty() {
    expect verdict == :out_of_reach(missed)
    return 1
  }

  par = survey.distances()[0] else {
    expect verdict == :no_way_across
    return 2
  }

  expect verdict is :par(recording) and recording.size == par and completes(level, recording)
  3
}

test "the verdict is the one that a plain survey gives" {
  set_time_limit(120s)
  var kinds = Set<Int>()
  for seed in 0..1500 {
    kinds.add(expect_as_surveyed(unsolved(random_design(u64(seed)))))
  }

  expect kinds.size == 4
}

test "starting on a parcel or the landing doesn't count as getting there" {
  set_time_limit(120s)
  var never_back = 0
  for seed in 0..300 {
    level = unsolved(random_design(u64(seed)))
    tip = Span(level.start).tip()
    on_parcel = Level { ..level, parcels: [tip] }
    _ = (expect_as_surveyed(on_parcel), expect_as_surveyed(Level { ..level, landing: tip }))
    if verdict_on(on_parcel) is :out_of_reach(missed) and missed.has(tip) { never_back += 1 }
  }

  expect never_back > 0
}
