// Carries what pool.stet proves of a pool's members over to their runners and places.
part of pool_stage

// A pool's first two members meet, so there's a race behind each of its places.
pub proof fn standings_are_settled(races: [Race], at: Size, pools: [List<Place>], runner: Runner) {
  require every index, members in pools {
    members.size >= 2 and all_meet_once(races, PoolId { stage: at, index }, members)
  }

  require is_in_standings(runner, at, pools)
  claim is_settled(runner, races)
}

// What `pool.deal` claims of the seeds holds of their runners too.
pub proof fn dealt_once(pools: [List<Place>], seeds: [Place], runner: Runner) {
  require seeds.all_distinct(it => it.runner)
  require every seed: Place { pools.sum(it => it.count_of(seed)) == seeds.count_of(seed) }
  claim pools.sum(members => members.count(it => it.runner == runner))
    == Int(has_runner(seeds, runner))

  prove every members in pools {
    every member in members { seeds.count_of(member) > 0 }
  }

  if seeds.first_where(it => it.runner == runner) is some(seed) {
    prove every members in pools {
      members.count(it => it.runner == runner) == members.count_of(seed)
    }
  }
}
