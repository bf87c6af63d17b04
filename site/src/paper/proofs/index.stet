// Why a runner has only one destination: two would take two positions.
part of index

spec fn stage_of(next: Destination) -> Int {
  match next {
    :pool(id) => id.stage
    :knockout(id) => id.stage
    :podium(at, _) => at
    :finished(_, _) => -1
  }
}

// The same as `is_next_for`, but in the terms of the one stage that the destination is in.
spec fn is_in(next: Destination, runner: Runner, stage: Stage) -> Bool {
  match next {
    :pool(id) => stage.block.kind is :pools(_)
      and id.index < stage.pools.size
      and has_runner(stage.pools[id.index], runner)
    :knockout(id) => stage.block.kind is :knockout(_)
      and any race in stage.races { race.fixture == :knockout(id) and race.has(runner) }
    :podium(_, step) =>
      stage.block.kind is :podium and step < stage.seeds.size and stage.seeds[step].runner == runner
    :finished(_, _) => false
  }
}

proof fn is_in_its_stage(next: Destination, runner: Runner, draw: Draw) {
  require is_next_for(next, runner, draw) and next is not :finished(_, _)
  claim 0 <= stage_of(next) < draw.stages.size
    and is_in(next, runner, draw.stages[stage_of(next)])
    and positions_fed(draw.stages, runner) >= positions(draw.stages[stage_of(next)], runner) >= 1

  if next is :knockout(id)
      and draw.races.first_where(it => it.fixture == :knockout(id) and it.has(runner))
        is some(race) {
    prove any stage in draw.stages { stage.races.has(race) }
    prove id.stage < draw.stages.size and draw.stages[id.stage].races.has(race)
  }
}

proof fn two_take_two_positions(a: Destination, b: Destination, runner: Runner, stage: Stage) {
  require a != b
    and stage_of(a) == stage_of(b)
    and is_in(a, runner, stage)
    and is_in(b, runner, stage)
  claim positions(stage, runner) >= 2
}

// A runner is never printed next in two places, so one signpost is enough.
pub proof fn has_one_next(a: Destination, b: Destination, runner: Runner, draw: Draw) {
  require is_next_for(a, runner, draw) and is_next_for(b, runner, draw)
  claim a == b and (a is :finished(_, _)) == (positions_fed(draw.stages, runner) == 0)

  if a is not :finished(_, _) { is_in_its_stage(a, runner, draw) }
  if b is not :finished(_, _) { is_in_its_stage(b, runner, draw) }
  if a != b and a is not :finished(_, _) and b is not :finished(_, _) {
    if stage_of(a) == stage_of(b) {
      two_take_two_positions(a, b, runner, draw.stages[stage_of(a)])
    }
  }
}
