// A stage is one block as it's drawn: who goes in, the races that they run, and who comes out.
import ./blocks { Block }
import ./bracket { Slot }
import ./pool
import ./race { Fixture, MatchId, PoolId, Race, Runner }
import ./running_order { is_in_order }
import ./seeding { Place }

pub data Stage {
  block: Block,
  seeds: List<Place>,
  pools: List<List<Place>>,
  races: List<Race>,
  places: List<Place>,
}

// The stage that settles who a runner is. The entrants come before them all.
pub spec fn origin(runner: Runner) -> Int {
  match runner {
    :entrant(_) => -1
    :placed(it, _) => it.stage
    :winner(it) | :loser(it) => it.stage
  }
}

pub spec fn stage_of(fixture: Fixture) -> Int {
  match fixture {
    :pool(it, _) => it.stage
    :knockout(it) => it.stage
  }
}

pub spec fn belongs_to(race: Race, at: Int) -> Bool {
  stage_of(race.fixture) == at and origin(race.red) <= at and origin(race.blue) <= at
}

// With fewer than two runners there's nothing to race, so no places come out.
pub fn Stage.new(at: Size, block: Block, seeds: [Place]) -> Stage {
  proved require every seed in seeds { origin(seed.runner) < at }
  claim result.block == block and result.seeds == seeds
  claim is_in_order(result.races) and every race in result.races { belongs_to(race, at) }
  claim every place in result.places { origin(place.runner) == at }
  claim result.places.all_distinct(place => place.runner)

  var stage = Stage { block, seeds, pools: [], races: [], places: [] }
  if seeds.size < 2 { return stage }

  match block.kind {
    :pools(largest) => {
      stage.pools = pool.deal(seeds, largest)
      stage.races = pool_races(at, stage.pools)
      stage.places = pool_places(at, block, stage.pools)
    }
    :knockout(wants_bronze) => {
      with_bronze = bracket.has_bronze(seeds.size, wants_bronze)
      stage.races = knockout_races(at, seeds, with_bronze)
      stage.places = knockout_places(at, block, seeds, with_bronze)
    }
    :podium => {}
  }

  stage
}

// The highest seeds of a knockout, as many as this, skip its first round.
pub fn Stage.byes(self) -> Int {
  if @block.kind is not :knockout(_) or @seeds.size < 2 { return 0 }
  bracket.round_size(@seeds.size - 1) - @seeds.size
}

fn pool_races(at: Size, pools: [List<Place>]) -> List<Race> {
  proved require every members in pools {
    every member in members { origin(member.runner) < at }
  }

  claim every race in result {
    stage_of(race.fixture) == at and origin(race.red) < at and origin(race.blue) < at
  }

  var races = List<Race>()
  for index, members in pools {
    for pairing in pool.pairings(members.size) {
      races.push(Race {
        fixture: :pool(PoolId { stage: at, index }, pairing.round),
        red: members[pairing.red].runner,
        blue: members[pairing.blue].runner,
      })
    }
  }

  races
}

fn pool_places(at: Size, block: Block, pools: [List<Place>]) -> List<Place> {
  claim every place in result { origin(place.runner) == at }
  claim result.all_distinct(place => place.runner)

  var places = List<Place>()
  for index, members in pools {
    invariant every it in places { it.runner is :placed(id, _) and id.index < index }

    for rank in 1..=members.size {
      invariant every it in places {
        it.runner is :placed(id, earlier) and (id.index, earlier) < (index, rank)
      }

      runner = Runner.placed(PoolId { stage: at, index }, rank)
      places.push(Place { source: :block(block.id), rank, runner })
    }
  }

  places
}

// A match is only fed by those with greater ids, so counting down puts them in order.
fn knockout_races(at: Size, seeds: [Place], with_bronze: Bool) -> List<Race> {
  require seeds.size >= 2
  proved require every seed in seeds { origin(seed.runner) < at }
  claim is_in_order(result) and every race in result { belongs_to(race, at) }

  List.filled_by(
    seeds.size - 1 + Int(with_bronze),
    n => knockout_race(at, seeds, seeds.size - 1 - n),
  )
}

fn knockout_race(at: Size, seeds: [Place], id: Size) -> Race {
  sides = bracket.match_of(seeds.size, id)
  Race {
    fixture: :knockout(MatchId { stage: at, id }),
    red: runner_in(at, seeds, sides.upper),
    blue: runner_in(at, seeds, sides.lower),
  }
}

fn knockout_places(at: Size, block: Block, seeds: [Place], with_bronze: Bool) -> List<Place> {
  claim every place in result { origin(place.runner) == at }
  claim result.all_distinct(place => place.runner)

  List.filled_by(seeds.size, position => {
    (slot, rank) = bracket.finisher(position, with_bronze)
    Place { source: :block(block.id), rank, runner: runner_in(at, seeds, slot) }
  })
}

fn runner_in(at: Size, seeds: [Place], slot: Slot) -> Runner {
  match slot {
    :seed(seed) => seeds[seed].runner
    :winner(id) => :winner(MatchId { stage: at, id })
    :loser(id) => :loser(MatchId { stage: at, id })
  }
}
