import ./blocks { Feed }
import ./draw { Draw }
import ./race { PoolId }

fn pool_places(pools: Size, size: Size) -> List<Place> {
  List.filled_by(pools * size, at => {
    rank = at % size + 1
    Place { source: :block(1), rank, runner: :placed(PoolId { stage: 0, index: at / size }, rank) }
  })
}

fn knockout(feeds: List<Feed>) -> Block { Block { id: 2, name: "", kind: :knockout(false), feeds } }

fn names(seeds: [Place]) -> Text {
  seeds
    .map(seed => match seed.runner {
      :placed(pool, rank) => "{Char('A' + u8(pool.index))}{rank}"
      else => "#{seed.rank}"
    })
    .join(" ")
}

expect [(0, 7), (0, 3), (4, 7), (0, 1), (2, 4)].map(((a, b)) => meeting_round(a, b))
  == [8, 4, 4, 2, 2]

test "an earlier feed is seeded above a later one, and then a better place above a worse" {
  wildcard = Place { source: :entrants, rank: 9, runner: :entrant(8) }
  feeds = [Feed { source: :entrants }, Feed { source: :block(1), last: 2 }]
  expect names(seeds_for(knockout(feeds.list()), pool_places(2, 3) + [wildcard]))
    == "#9 A1 B1 A2 B2"
}

test "the top two from a pool can only meet again in the final" {
  pools = each(2..=16)
  seeds = seeds_for(knockout([Feed { source: :block(1), last: 2 }]), pool_places(pools, 4))
  expect seeds.map(it => it.rank) == List.filled(pools, 1) + List.filled(pools, 2)
  for at in 0..seeds.size { expect rematch_cost(seeds, at, at) == 0 }
}

test "with three or four from each pool, no first round has a rematch" {
  seeds = seeds_for(knockout([Feed { source: :block(1) }]), pool_places(each(2..=12), each(3, 4)))
  for id in bracket.round_size(seeds.size - 1) / 2..seeds.size {
    expect names([seeds[id]])[0] != names([seeds[bracket.favorite(id)]])[0]
  }
}

// Pools of up to 4, whose 1st and 2nd feed more pools of up to 4.
fn later_pools(field: Size) -> List<List<Place>> {
  Draw(field, [
    Block { id: 1, name: "", kind: :pools(4), feeds: [Feed { source: :entrants }] },
    Block { id: 2, name: "", kind: :pools(4), feeds: [Feed { source: :block(1), last: 2 }] },
  ]).stages[1].pools
}

// How many pairs of former pool mates are in one pool again.
fn reunions(pools: [List<Place>]) -> Int {
  pools.sum(members => {
    origins = members.filter_map(it => if it.runner is :placed(id, _) { some(id) } else { none })
    origins.sum(own => origins.count(it => it == own) - 1) / 2
  })
}

test "later pools have two winners and two runners-up, from four different pools" {
  expect reunions(later_pools(16)) == 0
  expect later_pools(16).map(members => members.map(it => it.rank)) == [[1, 1, 2, 2], [1, 1, 2, 2]]
}

expect reunions(later_pools(each(12, 20, 24, 64))) == 0
expect later_pools(8).map(names) == ["A1 B1 A2 B2"]
