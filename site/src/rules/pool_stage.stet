// The races and the places of a block of pools, with its real runners.
import ./blocks { Block }
import ./pool
import ./race { PoolId, Race, Runner, is_settled, origin }
import ./seeding { Place, has_runner }

part proofs/pool_stage

spec fn meetings(races: [Race], pool_id: PoolId, a: Runner, b: Runner) -> Int {
  races.count(
    race => race.fixture is :pool(id, _) and id == pool_id and race.has(a) and race.has(b)
  )
}

pub spec fn all_meet_once(races: [Race], id: PoolId, members: [Place]) -> Bool {
  every b in 0..members.size {
    every a in 0..b {
      meetings(races, id, members[a].runner, members[b].runner) == 1
    }
  }
}

// The race is between two members of the pool that it counts towards.
pub spec fn is_within_a_pool(race: Race, at: Size, pools: [List<Place>]) -> Bool {
  :pool(id, _) = race.fixture else return false
  id.stage == at
    and id.index < pools.size
    and race.red != race.blue
    and has_runner(pools[id.index], race.red)
    and has_runner(pools[id.index], race.blue)
}

pub fn pool_races(at: Size, pools: [List<Place>]) -> List<Race> {
  proved require every members in pools {
    members.all_distinct(it => it.runner) and every member in members { origin(member.runner) < at }
  }

  claim every race in result {
    race.fixture.stage() == at and origin(race.red) < at and origin(race.blue) < at
  }

  claim every index, members in pools {
    all_meet_once(result, PoolId { stage: at, index }, members)
  }

  claim every race in result { is_within_a_pool(race, at, pools) }

  var races = List<Race>()
  for index, members in pools {
    invariant every race in races { race.fixture is :pool(id, _) and id.index < index }
    invariant every done in 0..index {
      all_meet_once(races, PoolId { stage: at, index: done }, pools[done])
    }

    races.extend(round_robin(PoolId { stage: at, index }, members))
  }

  races
}

fn round_robin(id: PoolId, members: [Place]) -> List<Race> {
  proved require members.all_distinct(it => it.runner)
  claim all_meet_once(result, id, members)

  pool.pairings(members.size).map(it => Race {
    fixture: :pool(id, it.round),
    red: members[it.red].runner,
    blue: members[it.blue].runner,
  })
}

// The runner is one of the places in these pools.
pub spec fn is_in_standings(runner: Runner, at: Size, pools: [List<Place>]) -> Bool {
  :placed(id, rank) = runner else return false
  id.stage == at and id.index < pools.size and 1 <= rank <= pools[id.index].size
}

pub fn pool_places(at: Size, block: Block, pools: [List<Place>]) -> List<Place> {
  claim every place in result { origin(place.runner) == at }
  claim every place in result {
    place.source == :block(block.id) and seeding.has_true_rank(place)
  }

  claim result.all_distinct(place => place.runner)
  claim every runner: Runner {
    has_runner(result, runner) == is_in_standings(runner, at, pools)
  }

  var places = List<Place>()
  for index, members in pools {
    invariant every it in places { it.runner is :placed(id, _) and id.index < index }

    // With `..=`, the invariant wouldn't be known after the last rank.
    for rank in 1..members.size + 1 {
      invariant every it: Runner {
        if is_in_standings(it, at, pools)
            and it is :placed(id, earned)
            and (id.index < index or (id.index == index and earned < rank)) {
          has_runner(places, it)
        }
      }

      runner = Runner.placed(PoolId { stage: at, index }, rank)
      places.push(Place { source: :block(block.id), rank, runner })
    }
  }

  places
}
