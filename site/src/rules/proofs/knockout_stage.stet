// Carries what bracket.stet proves of matches over to the races that are made from them.
part of knockout_stage

spec fn is_bracket(races: [Race], at: Size, seeds: [Place], with_bronze: Bool) -> Bool {
  seeds.size >= (if with_bronze { 4 } else { 2 })
    and (every seed in seeds { origin(seed.runner) < at })
    and races.size == seeds.size - 1 + Int(with_bronze)
    and every n, race in races { race == knockout_race(at, seeds, seeds.size - 1 - n) }
}

proof fn all_winners_go_on(races: [Race], at: Size, seeds: [Place], with_bronze: Bool) {
  require is_bracket(races, at, seeds, with_bronze)
  claim winners_go_on(races, at)

  prove is_match(races[seeds.size - 2], at, bracket.final)
  prove every n, race in races { winner_goes_on(races, at, race) } by {
    one_winner_goes_on(races, at, seeds, with_bronze, n)
  }
}

proof fn one_winner_goes_on(races: [Race], at: Size, seeds: [Place], with_bronze: Bool, n: Size) {
  require is_bracket(races, at, seeds, with_bronze) and n < races.size
  claim winner_goes_on(races, at, races[n])

  id = seeds.size - 1 - n
  winner = Runner.winner(MatchId { stage: at, id })
  if id <= bracket.final {
    prove every race in races { not race.has(winner) }
    prove starts(races, winner) == 0
  } else {
    bracket.next_match_is_fed(id)
    next = seeds.size - 1 - bracket.next_match(id)
    prove races[next].has(winner) and races[next].red != races[next].blue
    prove every m, race in races {
      if race.has(winner) { m == next }
    } by {
      bracket.feeders_lead_back(seeds.size - 1 - m)
    }

    starts_once(races, winner, next)
  }
}

proof fn one_loser_goes_out(races: [Race], at: Size, seeds: [Place], with_bronze: Bool, n: Size) {
  require is_bracket(races, at, seeds, with_bronze) and n < races.size
  claim loser_goes_out(races, at, with_bronze, races[n])

  id = seeds.size - 1 - n
  loser = Runner.loser(MatchId { stage: at, id })
  prove (bracket.round_size(id) == 4) == (id == 2 or id == 3)
  if with_bronze and (id == 2 or id == 3) {
    prove every m, race in races { race.has(loser) == (m == races.size - 1) }
    starts_once(races, loser, races.size - 1)
  } else {
    prove every race in races { not race.has(loser) }
    prove starts(races, loser) == 0
  }
}
