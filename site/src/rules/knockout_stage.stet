// The races and the places of a knockout, with its real runners.
import ./blocks { Block }
import ./bracket { Slot }
import ./race { MatchId, Race, Runner, belongs_to, origin }
import ./running_order { is_in_order }
import ./seeding { Place }

// Each seed starts in exactly one race, and nobody is in an earlier round than a lower seed is.
pub spec fn is_seeded_fairly(races: [Race], seeds: [Place]) -> Bool {
  (every seed in seeds {
    any race in races { race.has(seed.runner) }
  })
    and every higher in 0..seeds.size {
      every lower in higher..seeds.size {
        every a in 0..races.size {
          every b in 0..races.size {
            if races[a].has(seeds[higher].runner) and races[b].has(seeds[lower].runner) {
              if higher == lower { a == b } else { round_of(races[a]) <= round_of(races[b]) }
            }
          }
        }
      }
    }
}

spec fn round_of(race: Race) -> Int {
  if race.fixture is :knockout(it) { bracket.round_size(it.id) } else { 0 }
}

// A match is only fed by those with greater ids, so counting down puts them in order.
pub fn knockout_races(at: Size, seeds: [Place], with_bronze: Bool) -> List<Race> {
  require seeds.size >= 2
  proved require every seed in seeds { origin(seed.runner) < at }
  proved require seeds.all_distinct(seed => seed.runner)
  claim is_in_order(result) and every race in result { belongs_to(race, at) }
  claim is_seeded_fairly(result, seeds)

  proof bracket.all_rounds_double(seeds.size)
  prove every seed in 0..seeds.size { bracket.runs_in_one_match(seeds.size, :seed(seed)) } by {
    bracket.every_seed_starts_once(seeds.size, seed)
  }

  List.filled_by(
    seeds.size - 1 + Int(with_bronze),
    n => knockout_race(at, seeds, seeds.size - 1 - n),
  )
}

fn knockout_race(at: Size, seeds: [Place], id: Size) -> Race {
  sides = bracket.match_of(seeds.size, id)
  Race {
    fixture: :knockout(MatchId { stage: at, id }),
    red: runner_in(at, seeds, sides.upper),
    blue: runner_in(at, seeds, sides.lower),
  }
}

pub fn knockout_places(at: Size, block: Block, seeds: [Place], with_bronze: Bool) -> List<Place> {
  claim every place in result { origin(place.runner) == at }
  claim result.all_distinct(place => place.runner)

  List.filled_by(seeds.size, position => {
    (slot, rank) = bracket.finisher(position, with_bronze)
    Place { source: :block(block.id), rank, runner: runner_in(at, seeds, slot) }
  })
}

fn runner_in(at: Size, seeds: [Place], slot: Slot) -> Runner {
  match slot {
    :seed(seed) => seeds[seed].runner
    :winner(id) => :winner(MatchId { stage: at, id })
    :loser(id) => :loser(MatchId { stage: at, id })
  }
}
