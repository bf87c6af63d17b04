// The sheets are printed before anyone has run, so most runners are known only by how they qualify.

part proofs/race

// A stage is a block as it has been drawn, and is named by the block's position in the plan.
pub data PoolId { stage: Size, index: Size }
pub data MatchId { stage: Size, id: Size }

pub type Runner = entrant(Size) | placed(pool: PoolId, rank: Int) | winner(MatchId) | loser(MatchId)

pub type Fixture = pool(id: PoolId, round: Int) | knockout(MatchId)

// The twin courses are called red and blue.
pub data Race { fixture: Fixture, red: Runner, blue: Runner }

pub fn Fixture.stage(self) -> Size {
  match self {
    :pool(it, _) => it.stage
    :knockout(it) => it.stage
  }
}

// A place in a pool depends on every race in that pool.
pub fn Runner.depends_on(self, fixture: Fixture) -> Bool {
  match self {
    :entrant(_) => false
    :placed(pool, _) => fixture is :pool(id, _) and id == pool
    :winner(id) | :loser(id) => fixture == :knockout(id)
  }
}

pub fn Race.supplies(self, other: Race) -> Bool {
  other.red.depends_on(@fixture) or other.blue.depends_on(@fixture)
}

pub fn Race.has(self, runner: Runner) -> Bool { @red == runner or @blue == runner }

// Whether a dog from this race may be in `next` too.
pub fn Race.may_share_a_dog(self, next: Race) -> Bool {
  @supplies(next) or @has(next.red) or @has(next.blue)
}

// How many places on a start line a runner has in these races.
pub spec fn starts(races: [Race], runner: Runner) -> Int {
  races.count(it => it.red == runner) + races.count(it => it.blue == runner)
}

// Whether a race has a say in who a runner is. The claims use this, and the code has `depends_on`,
// so that one slip can't change both.
pub spec fn settles(heat: Race, runner: Runner) -> Bool {
  match heat.fixture {
    :pool(id, _) => runner is :placed(from, _) and from == id
    :knockout(id) => runner == :winner(id) or runner == :loser(id)
  }
}

pub spec fn is_settled(runner: Runner, races: [Race]) -> Bool {
  runner is :entrant(_) or any it in races { settles(it, runner) }
}

// No match is run twice, so its winner and its loser are never in doubt.
pub spec fn has_distinct_matches(races: [Race]) -> Bool {
  every id: MatchId { races.count(it => it.fixture == :knockout(id)) <= 1 }
}

// The stage that settles who a runner is. The entrants come before them all.
pub spec fn origin(runner: Runner) -> Int {
  match runner {
    :entrant(_) => -1
    :placed(it, _) => it.stage
    :winner(it) | :loser(it) => it.stage
  }
}

pub spec fn belongs_to(race: Race, at: Int) -> Bool {
  race.fixture.stage() == at and origin(race.red) <= at and origin(race.blue) <= at
}
