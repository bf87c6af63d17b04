// The draw for one class: every block filled from its feeds, and every race put in its turn. A draw
// counts its own dogs, races and pools from 0, and schedule.stet makes a day of the classes' draws.
import ./blocks { Block }
import ./race { Race, Runner, has_distinct_matches, is_settled, origin, settles }
import ./running_order { is_in_order }
import ./seeding { Place, has_runner }
import ./stage { Stage }

pub type Draw {
  pub readonly stages: List<Stage>,  // There's one for each block.
  pub readonly races: List<Race>,    // They're numbered in this order, after any earlier class's.
  pub readonly places: List<Place>,  // These are the entrants, and then each stage's finishers.
  pub readonly open: List<Place>,    // These are the places that go no further.
}
  // A race is always numbered after the races that supply its runners.
  claim is_in_order(@races)
  // Nobody waits at the start for a race that hasn't been run, or that isn't in the draw at all.
  claim every at, race in @races {
    is_known_by(@races, at, race.red) and is_known_by(@races, at, race.blue)
  }
  // The races that are numbered are just those of the stages, and no match is among them twice.
  claim is_permutation(@races, @stages.flat_map(it => it.races))
  claim has_distinct_matches(@races)
  claim every at, it in @stages { stage.has_own_races(it, at) }
  // Every qualifying place feeds exactly one position, and no other place feeds any.
  claim every place in @places {
    positions_fed(@stages, place.runner) == Int(qualifies(@stages, place))
  }
  // Nobody is expected in two positions, and no position waits for a runner who'll never come.
  claim every runner: Runner { positions_fed(@stages, runner) <= 1 }
  claim every at, it in @stages { stage.places_everyone(it, at) }
  // The open places are just those that feed nothing.
  claim every place in @places {
    @open.has(place) == (positions_fed(@stages, place.runner) == 0)
  }
  claim every place in @open { @places.has(place) }
  // A block's seeds are the places that it asks for and no printed block above it does, best first.
  claim every at in 0..@stages.size { gets_its_places(@stages, at, @places) }
  claim every it in @stages {
    seeding.is_by_merit(it.seeds, it.block) and every seed in it.seeds { @places.has(seed) }
  }
  // Every pair in a pool meets exactly once, and byes go to the highest seeds.
  claim every at, it in @stages { stage.has_fair_pools(it, at) }
  claim every at, it in @stages { stage.has_fair_bracket(it, at) }
  // Apart from the entrants, the places are just the results that a stage has no more races for.
  claim every at, it in @stages {
    stage.has_all_places(it, at) and every place in it.places { @places.has(place) }
  }
  claim every place in @places {
    place.runner is :entrant(_) or any it in @stages { it.places.has(place) }
  }
  claim every place in @places { is_settled(place.runner, @races) }
  // A feed that asks for "2nd in Pools" gets just that, and the entrants are seeded as they're
  // listed.
  claim every place in @places { seeding.has_true_rank(place) }
  claim every it in @stages {
    every place in it.places { place.source == :block(it.block.id) }
  }
  // No runner holds two places, so nobody is ever sent to two blocks at once.
  claim @places.all_distinct(place => place.runner)

spec fn is_known_by(races: [Race], at: Size, runner: Runner) -> Bool {
  is_settled(runner, races) and every n, race in races {
    if settles(race, runner) { n < at }
  }
}

pub spec fn positions_fed(stages: [Stage], runner: Runner) -> Int {
  stages.sum(it => stage.positions(it, runner))
}

spec fn is_asked_for(place: Place, drawn: Stage, at: Size) -> Bool {
  origin(place.runner) < at and place.qualifies_for(drawn.block)
}

spec fn qualifies(stages: [Stage], place: Place) -> Bool {
  any at, it in stages { it.is_printed() and is_asked_for(place, it, at) }
}

spec fn gets_its_places(stages: [Stage], at: Size, places: [Place]) -> Bool {
  require at < stages.size

  every place in places {
    stages[at].seeds.has(place)
      == (is_asked_for(place, stages[at], at) and not qualifies(stages[..at], place))
  }
}

// If two blocks ask for the same place, it goes to the first that has enough dogs to be printed.
pub fn Draw.new(entrant_count: Size, blocks: [Block]) -> Draw {
  claim result.stages.size == blocks.size
  claim every at, it in result.stages { it.block == blocks[at] }
  claim every n: Size {
    has_runner(result.places, :entrant(n)) == (n < entrant_count)
  }

  // A block that's saved for last ends its class, apart from the races that an unticked one waits
  // for.
  claim running_order.ticked_are_early_only_if_needed(result.races, blocks)

  var places = List.filled_by(entrant_count, n => Place {
    source: :entrants,
    rank: n + 1,
    runner: :entrant(n),
  })

  var open = copy places, stages = List<Stage>(), draft = List<Race>()
  for at, block in blocks {
    invariant stages.size == at and is_in_order(draft)
    invariant every race in draft {
      race.fixture.stage() < at and origin(race.red) < at and origin(race.blue) < at
    }

    invariant has_distinct_matches(draft)
    invariant every race in draft { is_settled(race.red, draft) and is_settled(race.blue, draft) }
    invariant every place in places { is_settled(place.runner, draft) }
    invariant every place in open { places.has(place) }
    invariant places.all_distinct(place => place.runner)
    invariant open.all_distinct(place => place.runner)
    invariant every place in places { origin(place.runner) < at }
    invariant every place in open { origin(place.runner) < at }
    invariant every runner: Runner { positions_fed(stages, runner) <= Int(origin(runner) < at) }
    invariant every place in places { open.has(place) == not qualifies(stages, place) }
    invariant every place in places {
      positions_fed(stages, place.runner) == Int(not open.has(place))
    }

    invariant every it in stages {
      every seed in it.seeds { places.has(seed) }
    }

    invariant every done in 0..stages.size { gets_its_places(stages, done, places) }

    drawn = Stage(at, block, seeding.seeds_for(block, open))
    prove every seed in drawn.seeds { places.has(seed) }
    prove every place in places {
      drawn.seeds.has(place) == (open.has(place) and place.qualifies_for(block))
    }

    prove every place in places {
      has_runner(drawn.seeds, place.runner) == drawn.seeds.has(place)
    }

    prove every runner: Runner {
      if stage.yields(drawn, at, runner) { origin(runner) == at }
    }

    prove every place in places {
      stage.positions(drawn, place.runner) == Int(drawn.is_printed() and drawn.seeds.has(place))
    }

    prove every place in drawn.places { stage.positions(drawn, place.runner) == 0 }
    if drawn.is_printed() { open = open.filter(place => not place.qualifies_for(block)) }
    open.extend(drawn.places)
    places.extend(drawn.places)
    draft.extend(drawn.races)
    stages.push(drawn)
  }

  Draw { stages, races: running_order.arrange(draft, blocks), places, open }
}
