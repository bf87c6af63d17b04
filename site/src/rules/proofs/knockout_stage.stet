// Carries what bracket.stet proves of matches over to the races that are made from them.
part of knockout_stage

spec fn is_bracket(races: [Race], at: Size, seeds: [Place], with_bronze: Bool) -> Bool {
  seeds.size >= (if with_bronze { 4 } else { 2 })
    and (every seed in seeds { origin(seed.runner) < at })
    and races.size == seeds.size - 1 + Int(with_bronze)
    and every n, race in races { race == knockout_race(at, seeds, seeds.size - 1 - n) }
}

proof fn all_winners_go_on(races: [Race], at: Size, seeds: [Place], with_bronze: Bool) {
  require is_bracket(races, at, seeds, with_bronze)
  claim winners_go_on(races, at)

  prove is_match(races[seeds.size - 2], at, bracket.final)
  prove every n, race in races { winner_goes_on(races, at, race) } by {
    one_winner_goes_on(races, at, seeds, with_bronze, n)
  }
}

proof fn one_winner_goes_on(races: [Race], at: Size, seeds: [Place], with_bronze: Bool, n: Size) {
  require is_bracket(races, at, seeds, with_bronze) and n < races.size
  claim winner_goes_on(races, at, races[n])

  id = seeds.size - 1 - n
  winner = Runner.winner(MatchId { stage: at, id })
  if id <= bracket.final {
    prove every race in races { not race.has(winner) }
    prove starts(races, winner) == 0
  } else {
    bracket.next_match_is_fed(id)
    next = seeds.size - 1 - bracket.next_match(id)
    prove races[next].has(winner) and races[next].red != races[next].blue
    prove every m, race in races {
      if race.has(winner) { m == next }
    } by {
      bracket.feeders_lead_back(seeds.size - 1 - m)
    }

    starts_once(races, winner, next)
  }
}

proof fn one_loser_goes_out(races: [Race], at: Size, seeds: [Place], with_bronze: Bool, n: Size) {
  require is_bracket(races, at, seeds, with_bronze) and n < races.size
  claim loser_goes_out(races, at, with_bronze, races[n])

  id = seeds.size - 1 - n
  loser = Runner.loser(MatchId { stage: at, id })
  if with_bronze and (id == 2 or id == 3) {
    starts_once(races, loser, races.size - 1)
  } else {
    prove every race in races { not race.has(loser) }
  }
}

proof fn matches_are_run_once(races: [Race], at: Size, seeds: [Place], with_bronze: Bool) {
  require is_bracket(races, at, seeds, with_bronze)
  claim has_distinct_matches(races)
  claim every it: Runner {
    is_settled(it, races) == (it is :entrant(_) or is_result(it, at, seeds.size, with_bronze))
  }

  prove every n, race in races { is_match(race, at, seeds.size - 1 - n) }
  prove every id: MatchId { races.count(it => it.fixture == :knockout(id)) <= 1 }

  prove every it: Runner {
    if is_result(it, at, seeds.size, with_bronze) and it is :winner(id) | :loser(id) {
      settles(races[seeds.size - 1 - id.id], it)
    }
  }
}

proof fn count_starts(races: [Race], at: Size, seeds: [Place], with_bronze: Bool, runner: Runner) {
  require is_bracket(races, at, seeds, with_bronze) and is_seeded_fairly(races, seeds)
  require seeds.all_distinct(seed => seed.runner)
  claim starts(races, runner)
    == Int(has_runner(seeds, runner) or runs_again(runner, at, seeds.size, with_bronze))

  if seeds.find_where(it => it.runner == runner) is some(seed) {
    if races.find_where(it => it.has(runner)) is some(n) {
      bracket.every_seed_starts_once(seeds.size, seed)
      starts_once(races, runner, n)
    }
  } else if runs_again(runner, at, seeds.size, with_bronze) {
    if runner is :winner(it) {
      one_winner_goes_on(races, at, seeds, with_bronze, seeds.size - 1 - it.id)
    } else if runner is :loser(it) {
      // A loser who runs again has lost a semifinal.
      prove bracket.round_size(it.id) == 4
      one_loser_goes_out(races, at, seeds, with_bronze, seeds.size - 1 - it.id)
    }
  } else {
    // Every lane is for a seed, or for a result that runs again.
    prove every race in races { not race.has(runner) }
  }
}

// This undoes `bracket.finisher`.
spec fn finishing_position(runner: Runner) -> Int {
  match runner {
    :winner(it) => if it.id == bracket.bronze { 2 } else { 0 }
    :loser(it) => if it.id == bracket.bronze { 3 } else { it.id }
    :entrant(_) | :placed(_, _) => 0
  }
}
