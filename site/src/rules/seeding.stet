// Which places go into a block, and in what order.
import ./blocks { Block, Kind, Source }
import ./bracket
import ./pool
import ./race { Runner }

part proofs/seeding

// A place in the list of entrants, or at the finish of a block. Several may share a rank.
pub data Place { source: Source, rank: Int, runner: Runner } where rank >= 1

pub fn Place.qualifies_for(self, block: Block) -> Bool {
  block.feeds.any(feed => feed.covers(@source, @rank))
}

pub fn Place.ties_with(self, other: Place) -> Bool {
  @source == other.source and @rank == other.rank
}

pub spec fn has_runner(places: [Place], runner: Runner) -> Bool {
  any place in places { place.runner == runner }
}

// A place's rank is the one that its runner is called by: the fifth entrant is 5th, and so is "5th
// in pool A". A knockout's loser comes next after those who got further, and a race for third
// settles 3rd and 4th.
pub spec fn has_true_rank(place: Place) -> Bool {
  match place.runner {
    :entrant(n) => place.source == :entrants and place.rank == n + 1
    :placed(_, rank) => place.rank == rank
    :winner(it) => place.rank == if it.id == bracket.final { 1 } else { 3 }
    :loser(it) => place.rank
      == if it.id == bracket.bronze { 4 } else { bracket.round_size(it.id) / 2 + 1 }
  }
}

// The places in `open` that feed a block, best seed first.
pub fn seeds_for(block: Block, open: [Place]) -> List<Place> {
  claim is_permutation(result, open.filter(place => place.qualifies_for(block)))

  claim is_by_merit(result, block)
  claim if open.all_distinct(it => it.runner) { result.all_distinct(it => it.runner) }

  var seeds = open.filter(place => place.qualifies_for(block))
  seeds.sort_by(place => merit(place, block))
  if block.kind is not :podium { keep_pools_apart(edit seeds, block.kind) }
  seeds
}

// The lower this is, the higher the seed.
pub fn merit(place: Place, block: Block) -> (Int, Int) {
  feed = block.feeds.find_where(it => it.covers(place.source, place.rank)) else block.feeds.size
  (feed, place.rank)
}

pub spec fn is_by_merit(seeds: [Place], block: Block) -> Bool {
  every at in 1..seeds.size { merit(seeds[at - 1], block) <= merit(seeds[at], block) }
}

// Nothing ranks the runner-up of one pool above that of another. So such places trade seeds, for as
// long as that avoids or puts off a rematch between two dogs from the same pool.
fn keep_pools_apart(edit seeds: List<Place>, kind: Kind) {
  claim is_permutation(seeds, old seeds)
  claim every at, seed in seeds { seed.ties_with((old seeds)[at]) }

  var has_improved = true
  while has_improved {
    has_improved = false
    for a in reverse 0..seeds.size {
      for b in reverse 0..a {
        if not seeds[a].ties_with(seeds[b]) { break }
        if is_better_swapped(seeds, kind, a, b) {
          seeds.swap(a, b)
          has_improved = true
        }
      }
    }
  }
}

fn is_better_swapped(seeds: [Place], kind: Kind, a: Size, b: Size) -> Bool {
  now = rematch_cost(seeds, kind, a, a) + rematch_cost(seeds, kind, b, b)
  now > 0 and rematch_cost(seeds, kind, a, b) + rematch_cost(seeds, kind, b, a) < now
}

// How close the place at `from` would be to the others from its pool, if it had seed `to`.
fn rematch_cost(seeds: [Place], kind: Kind, from: Size, to: Size) -> Int {
  :placed(own, _) = seeds[from].runner else return 0
  var cost = 0
  for at, seed in seeds {
    if at != from and seed.runner is :placed(other, _) and other == own {
      cost += closeness(kind, seeds.size, at, to)
    }
  }

  cost
}

// In pools, two seeds either meet or they don't. In a knockout, the final costs nothing, and each
// round before it costs far more than the one that follows.
fn closeness(kind: Kind, field: Size, a: Size, b: Size) -> Int {
  match kind {
    :pools(largest) => Int(pool.dealt_to(a, field, largest) == pool.dealt_to(b, field, largest))
    :knockout(_) => (meeting_round(a, b) - 2).pow(4)
    :podium => 0
  }
}

// The size of the round in which two different seeds would meet.
fn meeting_round(a: Size, b: Size) -> Int {
  (higher, lower) = (min(a, b), max(a, b))
  rival = bracket.favorite(lower)
  if rival == higher { bracket.round_size(lower) } else { meeting_round(higher, rival) }
}
