// The races and the places of a knockout, with its real runners.
import ./blocks { Block }
import ./bracket { Slot }
import ./race {
  MatchId, Race, Runner, belongs_to, has_distinct_matches, is_settled, origin, settles, starts,
  starts_once,
}
import ./running_order { is_in_order }
import ./seeding { Place, has_runner }

part proofs/knockout_stage

// Each seed starts in exactly one race, and nobody is in an earlier round than a lower seed is.
pub spec fn is_seeded_fairly(races: [Race], seeds: [Place]) -> Bool {
  (every seed in seeds {
    any race in races { race.has(seed.runner) }
  })
    and every higher in 0..seeds.size {
      every lower in higher..seeds.size {
        every a in 0..races.size {
          every b in 0..races.size {
            if races[a].has(seeds[higher].runner) and races[b].has(seeds[lower].runner) {
              if higher == lower { a == b } else { round_of(races[a]) <= round_of(races[b]) }
            }
          }
        }
      }
    }
}

// A bye is a free pass through one round, so no race is two rounds before a seed's first.
pub spec fn has_short_byes(races: [Race], seeds: [Place]) -> Bool {
  every seed in seeds {
    every first in races {
      if first.has(seed.runner) {
        every other in races { round_of(other) <= 2 * round_of(first) }
      }
    }
  }
}

// There's a final, and until then each winner goes on to exactly one race, in the next round.
pub spec fn winners_go_on(races: [Race], at: Size) -> Bool {
  (any race in races { is_match(race, at, bracket.final) })
    and every race in races { winner_goes_on(races, at, race) }
}

spec fn winner_goes_on(races: [Race], at: Size, race: Race) -> Bool {
  opaque

  :knockout(won) = race.fixture else return false
  starts(races, :winner(won)) == Int(won.id != bracket.final and won.id != bracket.bronze)
    and every next in races {
      if next.has(:winner(won)) {
        2 * round_of(next) == round_of(race) and not is_match(next, at, bracket.bronze)
      }
    }
}

// A loser is out, except that the beaten semifinalists may race for third place.
pub spec fn losers_go_out(races: [Race], at: Size, with_bronze: Bool) -> Bool {
  every race in races { loser_goes_out(races, at, with_bronze, race) }
}

spec fn loser_goes_out(races: [Race], at: Size, with_bronze: Bool, race: Race) -> Bool {
  opaque

  :knockout(lost) = race.fixture else return false
  starts(races, :loser(lost)) == Int(with_bronze and round_of(race) == 4) and every next in races {
    if next.has(:loser(lost)) { is_match(next, at, bracket.bronze) }
  }
}

spec fn is_match(race: Race, at: Size, id: Size) -> Bool {
  race.fixture == :knockout(MatchId { stage: at, id })
}

spec fn round_of(race: Race) -> Int {
  if race.fixture is :knockout(it) { bracket.round_size(it.id) } else { 0 }
}

// The runner is the winner or the loser of one of a bracket's matches.
pub spec fn is_result(runner: Runner, at: Size, field: Size, with_bronze: Bool) -> Bool {
  match runner {
    :winner(it) | :loser(it) => it.stage == at and Int(not with_bronze) <= it.id < field
    :entrant(_) | :placed(_, _) => false
  }
}

// The runner is a result that the same bracket has another race for.
pub spec fn runs_again(runner: Runner, at: Size, field: Size, with_bronze: Bool) -> Bool {
  match runner {
    :winner(it) => it.stage == at and 2 <= it.id < field
    :loser(it) => it.stage == at and with_bronze and 2 <= it.id <= 3
    :entrant(_) | :placed(_, _) => false
  }
}

// A match is only fed by those with greater ids, so counting down puts them in order.
pub fn knockout_races(at: Size, seeds: [Place], with_bronze: Bool) -> List<Race> {
  require seeds.size >= 2
  proved require if with_bronze { seeds.size >= 4 }
  proved require every seed in seeds { origin(seed.runner) < at }
  proved require seeds.all_distinct(seed => seed.runner)
  claim is_in_order(result) and every race in result { belongs_to(race, at) }
  claim is_seeded_fairly(result, seeds)
  claim has_short_byes(result, seeds)
  claim winners_go_on(result, at)
  claim losers_go_out(result, at, with_bronze)
  claim has_distinct_matches(result)
  claim every race in result {
    race.fixture is :knockout(it) and Int(not with_bronze) <= it.id < seeds.size
  }

  claim every it: Runner {
    is_settled(it, result) == (it is :entrant(_) or is_result(it, at, seeds.size, with_bronze))
  }

  claim every it: Runner {
    starts(result, it) == Int(has_runner(seeds, it) or runs_again(it, at, seeds.size, with_bronze))
  }

  proof bracket.all_rounds_double(seeds.size)
  prove every seed in 0..seeds.size { bracket.runs_in_one_match(seeds.size, :seed(seed)) } by {
    bracket.every_seed_starts_once(seeds.size, seed)
  }

  races = List.filled_by(
    seeds.size - 1 + Int(with_bronze),
    n => knockout_race(at, seeds, seeds.size - 1 - n),
  )

  proof all_winners_go_on(races, at, seeds, with_bronze)
  prove every n, race in races { loser_goes_out(races, at, with_bronze, race) } by {
    one_loser_goes_out(races, at, seeds, with_bronze, n)
  }

  proof matches_are_run_once(races, at, seeds, with_bronze)
  prove is_seeded_fairly(races, seeds)
  prove every it: Runner {
    starts(races, it) == Int(has_runner(seeds, it) or runs_again(it, at, seeds.size, with_bronze))
  } by {
    count_starts(races, at, seeds, with_bronze, it)
  }

  races
}

fn knockout_race(at: Size, seeds: [Place], id: Size) -> Race {
  sides = bracket.match_of(seeds.size, id)
  Race {
    fixture: :knockout(MatchId { stage: at, id }),
    red: runner_in(at, seeds, sides.upper),
    blue: runner_in(at, seeds, sides.lower),
  }
}

pub fn knockout_places(at: Size, block: Block, seeds: [Place], with_bronze: Bool) -> List<Place> {
  proved require seeds.size >= if with_bronze { 4 } else { 2 }
  claim every place in result { origin(place.runner) == at }
  claim every place in result {
    place.source == :block(block.id) and seeding.has_true_rank(place)
  }

  claim result.all_distinct(place => place.runner)
  claim every it: Runner {
    has_runner(result, it)
      == (is_result(it, at, seeds.size, with_bronze)
        and not runs_again(it, at, seeds.size, with_bronze))
  }

  places = List.filled_by(seeds.size, position => {
    (slot, rank) = bracket.finisher(position, with_bronze)
    Place { source: :block(block.id), rank, runner: runner_in(at, seeds, slot) }
  })

  prove every it: Runner {
    if is_result(it, at, seeds.size, with_bronze)
        and not runs_again(it, at, seeds.size, with_bronze) {
      places[finishing_position(it)].runner == it
    }
  }

  places
}

fn runner_in(at: Size, seeds: [Place], slot: Slot) -> Runner {
  match slot {
    :seed(seed) => seeds[seed].runner
    :winner(id) => :winner(MatchId { stage: at, id })
    :loser(id) => :loser(MatchId { stage: at, id })
  }
}
