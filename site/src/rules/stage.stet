// A stage is one block as it's drawn: who goes in, the races that they run, and who comes out.
import ./blocks { Block }
import ./bracket
import ./knockout_stage { is_seeded_fairly, knockout_places, knockout_races }
import ./pool
import ./pool_stage { all_meet_once, is_within_a_pool, pool_places, pool_races }
import ./race { PoolId, Race, Runner, belongs_to, has_distinct_matches, is_settled, origin }
import ./running_order { is_in_order }
import ./seeding { Place, has_runner }

pub data Stage {
  block: Block,
  seeds: List<Place>,
  pools: List<List<Place>>,
  races: List<Race>,
  places: List<Place>,
}

// Each seed is in one pool, is never alone there, and meets each of the others exactly once. There
// are no other races.
pub spec fn has_fair_pools(stage: Stage, at: Size) -> Bool {
  if stage.block.kind is :pools(_) and stage.seeds.size >= 2 {
    (every seed: Place {
      stage.pools.sum(it => it.count_of(seed)) == stage.seeds.count_of(seed)
    })
      and (every race in stage.races { is_within_a_pool(race, at, stage.pools) })
      and every index, members in stage.pools {
        members.size >= 2 and all_meet_once(stage.races, PoolId { stage: at, index }, members)
      }
  } else {
    true
  }
}

// The seeds are in order of merit, each has one position, and the byes go to the highest. From
// there, winners go on and losers go out.
pub spec fn has_fair_bracket(stage: Stage, at: Size) -> Bool {
  if stage.block.kind is :knockout(wants_bronze) and stage.seeds.size >= 2 {
    seeding.is_by_merit(stage.seeds, stage.block)
      and is_seeded_fairly(stage.races, stage.seeds)
      and knockout_stage.has_short_byes(stage.races, stage.seeds)
      and knockout_stage.winners_go_on(stage.races, at)
      and knockout_stage.losers_go_out(stage.races, at, wants_bronze and stage.seeds.size >= 4)
  } else {
    true
  }
}

// A stage has only the pools and the races that its kind of block calls for.
pub spec fn has_own_races(stage: Stage, at: Size) -> Bool {
  (stage.pools.is_empty() or (stage.block.kind is :pools(_) and stage.seeds.size >= 2))
    and every it in stage.races { it.fixture.stage() == at and calls_for(stage, it.fixture) }
}

pub spec fn calls_for(stage: Stage, fixture: race.Fixture) -> Bool {
  match fixture {
    :pool(id, _) => id.index < stage.pools.size
    :knockout(it) => stage.block.kind is :knockout(wants_bronze)
      and stage.seeds.size >= 2
      and it.id < stage.seeds.size
      and (it.id != bracket.bronze or (wants_bronze and stage.seeds.size >= 4))
  }
}

// Whether one of a stage's result boxes is for this runner.
pub spec fn yields(stage: Stage, at: Size, runner: Runner) -> Bool {
  match runner {
    :entrant(_) => false
    :placed(_, _) => pool_stage.is_in_standings(runner, at, stage.pools)
    :winner(_) | :loser(_) => is_settled(runner, stage.races)
  }
}

// The finishing places are just the results that lead to no further race in the stage.
pub spec fn has_all_places(stage: Stage, at: Size) -> Bool {
  every runner: Runner {
    has_runner(stage.places, runner)
      == (yields(stage, at, runner) and every it in stage.races { not it.has(runner) })
  }
}

// Every runner who doesn't come in as a seed comes from one of the stage's own races.
pub spec fn is_supplied(stage: Stage) -> Bool {
  (every place in stage.places { is_settled(place.runner, stage.races) })
    and every race in stage.races {
      (has_runner(stage.seeds, race.red) or is_settled(race.red, stage.races))
        and (has_runner(stage.seeds, race.blue) or is_settled(race.blue, stage.races))
    }
}

// How many lines of a pool table, lanes of a bracket or steps of a podium a runner has in a stage.
pub spec fn positions(stage: Stage, runner: Runner) -> Int {
  match stage.block.kind {
    :pools(_) => stage.pools.sum(members => members.count(it => it.runner == runner))
    :knockout(_) => race.starts(stage.races, runner)
    :podium => stage.seeds.count(it => it.runner == runner)
  }
}

// Each seed has one position, if the stage is printed. Any other is for a result that runs again.
pub spec fn places_everyone(stage: Stage, at: Size) -> Bool {
  every runner: Runner {
    positions(stage, runner) == Int(
      (stage.is_printed() and has_runner(stage.seeds, runner))
        or (yields(stage, at, runner) and not has_runner(stage.places, runner))
    )
  }
}

// With fewer than two runners there's nothing to race, so no places come out.
pub fn Stage.new(at: Size, block: Block, seeds: [Place]) -> Stage {
  proved require every seed in seeds { origin(seed.runner) < at }
  proved require seeds.all_distinct(seed => seed.runner) and seeding.is_by_merit(seeds, block)
  claim result.block == block and result.seeds == seeds
  claim has_fair_pools(result, at) and has_fair_bracket(result, at)
  claim has_own_races(result, at)
  claim is_supplied(result)
  claim has_all_places(result, at)
  claim places_everyone(result, at)
  claim has_distinct_matches(result.races)
  claim is_in_order(result.races) and every race in result.races { belongs_to(race, at) }
  claim every place in result.places { origin(place.runner) == at }
  claim every place in result.places {
    place.source == :block(block.id) and seeding.has_true_rank(place)
  }

  claim result.places.all_distinct(place => place.runner)

  var stage = Stage { block, seeds, pools: [], races: [], places: [] }
  proof seeding.runners_count_once(seeds)
  if seeds.size < 2 { return stage }

  match block.kind {
    :pools(largest) => {
      stage.pools = pool.deal(seeds, largest)
      stage.races = pool_races(at, stage.pools)
      stage.places = pool_places(at, block, stage.pools)
      prove every place in stage.places { is_settled(place.runner, stage.races) } by {
        pool_stage.standings_are_settled(stage.races, at, stage.pools, place.runner)
      }

      prove is_supplied(stage)
      prove has_all_places(stage, at)
      prove every runner: Runner { positions(stage, runner) == Int(has_runner(seeds, runner)) } by {
        pool_stage.dealt_once(stage.pools, seeds, runner)
      }

      prove places_everyone(stage, at)
    }
    :knockout(wants_bronze) => {
      with_bronze = bracket.has_bronze(seeds.size, wants_bronze)
      stage.races = knockout_races(at, seeds, with_bronze)
      stage.places = knockout_places(at, block, seeds, with_bronze)

      prove is_supplied(stage)
    }
    :podium => {}
  }

  stage
}

// A podium needs one dog, and a race needs two. A block with too few takes none of them.
pub fn Stage.is_printed(self) -> Bool {
  claim result == (@seeds.size >= 2 or (@seeds.size == 1 and @block.kind is :podium))

  @seeds.size >= if @block.kind is :podium { 1 } else { 2 }
}

// The highest seeds of a knockout, as many as this, skip its first round.
pub fn Stage.byes(self) -> Int {
  if @block.kind is not :knockout(_) or @seeds.size < 2 { return 0 }
  bracket.round_size(@seeds.size - 1) - @seeds.size
}

// The step of a podium that a seed stands on, counted from the top dog's own place. Those who tied
// share one.
pub fn Stage.step_of(self, position: Size) -> Int {
  require position < @seeds.size

  // The top dog keeps the place that it came with, and so does any that tied with it.
  claim if @seeds[position].ties_with(@seeds[0]) { result == @seeds[position].rank }

  // Nobody is called 1st who didn't come 1st.
  claim if result == 1 { @seeds[position].rank == 1 }

  (@seeds.find_where(it => it.ties_with(@seeds[position])) else position) + @seeds[0].rank
}
