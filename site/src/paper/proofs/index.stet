// Why a runner has only one destination: two would take two positions.
part of index

spec fn stage_of(next: Destination) -> Int {
  match next {
    :pool(id) => id.stage
    :knockout(id) => id.stage
    :podium(at, _) => at
    :finished(_, _) => -1
  }
}

// The same as `is_next_for`, but in the terms of the one stage that the destination is in.
spec fn is_in(next: Destination, runner: Runner, stage: Stage) -> Bool {
  match next {
    :pool(id) => stage.block.kind is :pools(_)
      and id.index < stage.pools.size
      and has_runner(stage.pools[id.index], runner)
    :knockout(id) => stage.block.kind is :knockout(_)
      and any race in stage.races { race.fixture == :knockout(id) and race.has(runner) }
    :podium(_, step) =>
      stage.block.kind is :podium and step < stage.seeds.size and stage.seeds[step].runner == runner
    :finished(_, _) => false
  }
}

proof fn is_in_its_stage(next: Destination, runner: Runner, day: Draw) {
  require is_next_for(next, runner, day) and next is not :finished(_, _)
  claim 0 <= stage_of(next) < day.stages.size
    and is_in(next, runner, day.stages[stage_of(next)])
    and positions_fed(day.stages, runner) >= positions(day.stages[stage_of(next)], runner) >= 1

  if next is :knockout(id)
      and day.races.first_where(it => it.fixture == :knockout(id) and it.has(runner))
        is some(race) {
    prove any stage in day.stages { stage.races.has(race) }
    prove id.stage < day.stages.size and day.stages[id.stage].races.has(race)
  }
}

proof fn two_take_two_positions(a: Destination, b: Destination, runner: Runner, stage: Stage) {
  require a != b
    and stage_of(a) == stage_of(b)
    and is_in(a, runner, stage)
    and is_in(b, runner, stage)
  claim positions(stage, runner) >= 2

  if (a, b) is (:pool(first), :pool(second)) {
    sum_has_both(
      stage.pools,
      members => members.count(it => it.runner == runner),
      first.index,
      second.index,
    )
  } else if (a, b) is (:podium(_, first), :podium(_, second)) {
    count_has_both(stage.seeds, it => it.runner == runner, first, second)
  } else if (a, b) is (:knockout(one), :knockout(other))
      and stage.races.find_where(it => it.fixture == :knockout(one) and it.has(runner))
        is some(first)
      and stage.races.find_where(it => it.fixture == :knockout(other) and it.has(runner))
        is some(second) {
    count_has_both(stage.races, it => it.has(runner), first, second)
    prove every n in 0..=stage.races.size {
      stage.races[..n].count(it => it.has(runner)) <= race.starts(stage.races[..n], runner)
    }
  }
}

proof fn sum_has_both<T: Exact>(all: [T], f: fn(T) -> Int, a: Size, b: Size) {
  require a != b and a < all.size and b < all.size and every it in all { f(it) >= 0 }
  claim all.sum(f) >= f(all[a]) + f(all[b])

  prove every n in 0..=all.size {
    all[..n].sum(f) >= (if a < n { f(all[a]) } else { 0 }) + (if b < n { f(all[b]) } else { 0 })
  }
}

proof fn count_has_both<T: Exact>(all: [T], f: fn(T) -> Bool, a: Size, b: Size) {
  require a != b and a < all.size and b < all.size and f(all[a]) and f(all[b])
  claim all.count(f) >= 2

  prove every n in 0..=all.size { all[..n].count(f) >= Int(a < n) + Int(b < n) }
}
