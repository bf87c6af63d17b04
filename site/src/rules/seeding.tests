import ../helpers { block }
import ./blocks { Feed, PoolSize }
import ./draw { Draw }
import ./entrants { max_entrants }
import ./race { PoolId }
import ./sketches { Few, Field }

fn pool_places(pools: Size, size: Size) -> List<Place> {
  List.filled_by(pools * size, at => {
    rank = at % size + 1
    Place { source: :block(1), rank, runner: :placed(PoolId { stage: 0, index: at / size }, rank) }
  })
}

fn knockout(feeds: List<Feed>) -> Block { Block { id: 2, name: "", kind: :knockout(false), feeds } }

fn names(seeds: [Place]) -> Text {
  seeds
    .map(seed => match seed.runner {
      :placed(id, rank) => "{Char('A' + u8(id.index))}{rank}"
      else => "#{seed.rank}"
    })
    .join(" ")
}

expect [(0, 7), (0, 3), (4, 7), (0, 1), (2, 4)].map(((a, b)) => meeting_round(a, b))
  == [8, 4, 4, 2, 2]

test "an earlier feed is seeded above a later one, and then a better place above a worse" {
  wildcard = Place { source: :entrants, rank: 9, runner: :entrant(8) }
  feeds = [Feed { source: :entrants }, Feed { source: :block(1), last: 2 }]
  expect names(seeds_for(knockout(feeds.list()), pool_places(2, 3) + [wildcard]))
    == "#9 A1 B1 A2 B2"
}

test "the top two from a pool can only meet again in the final" {
  pools = each(2..=16)
  seeds = seeds_for(knockout([Feed { source: :block(1), last: 2 }]), pool_places(pools, 4))
  expect seeds.map(it => it.rank) == List.filled(pools, 1) + List.filled(pools, 2)
  for at in 0..seeds.size { expect rematch_cost(seeds, :knockout(false), at, at) == 0 }
}

test "with three or four from each pool, no first round has a rematch" {
  seeds = seeds_for(knockout([Feed { source: :block(1) }]), pool_places(each(2..=12), each(3, 4)))
  for id in bracket.round_size(seeds.size - 1) / 2..seeds.size {
    expect names([seeds[id]])[0] != names([seeds[bracket.favorite(id)]])[0]
  }
}

// Pools of up to 4, whose 1st and 2nd feed more pools of up to 4.
fn later_pools(field: Size) -> List<List<Place>> {
  Draw(field, [
    block(1, :pools(4), :entrants),
    block(2, :pools(4), :block(1), last: 2),
  ]).stages[1].pools
}

// How many pairs of former pool mates are in one pool again.
fn reunions(pools: [List<Place>]) -> Int {
  pools.sum(members => {
    origins = members.filter_map(it => if it.runner is :placed(id, _) { some(id) } else { none })
    origins.sum(own => origins.count(it => it == own) - 1) / 2
  })
}

test "later pools have two winners and two runners-up, from four different pools" {
  expect reunions(later_pools(16)) == 0
  expect later_pools(16).map(members => members.map(it => it.rank)) == [[1, 1, 2, 2], [1, 1, 2, 2]]
}

expect reunions(later_pools(each(12, 20, 24, 64))) == 0
expect later_pools(8).map(names) == ["A1 B1 A2 B2"]

// This is every case of the rule, since 256 dogs make 86 pools at most.
test "if only 1st and 2nd go on, to two pools or more, no pool mates meet again" {
  set_time_limit(3m)
  largest = each(3..=12)
  (first, second) =
    (Feed { source: :block(1), last: 1 }, Feed { source: :block(1), first: 2, last: 2 })
  feeds: List<Feed> = if each(true, false) { [first, second] } else { [second, first] }
  later = Block { id: 2, name: "", kind: :pools(largest), feeds }
  for earlier in largest / 2 + 1..=max_entrants.ceil_div(3) {
    expect reunions(pool.deal(seeds_for(later, pool_places(earlier, 2)), largest)) == 0
  }
}

// Two blocks of pools share the field. Some places in each, and any dogs left over, feed a third.
data Merger { field: Field, sizes: (PoolSize, PoolSize), from: Few, to: Few?, largest: PoolSize }

fn Merger.draw(self) -> Draw {
  feeds: List<Feed> = [
    Feed { source: :block(1), first: @from, last: @to.map(more => blocks.Rank(@from + more)) },
    Feed { source: :entrants },
    Feed { source: :block(2) },
  ]
  Draw(@field + 14, [
    block(1, :pools(@sizes.0), :entrants, first: 15),
    block(2, :pools(@sizes.1), :entrants, first: 4),
    Block { id: 3, name: "", kind: :pools(@largest), feeds },
  ])
}

test "equal places trade seeds until no trade would part more pool mates" (merger: Merger) {
  draw = merger.draw()
  later = draw.stages[2]
  for a, seed in later.seeds {
    for b in 0..a {
      if not seed.ties_with(later.seeds[b]) { continue }
      var traded = copy later.seeds
      traded.swap(a, b)
      expect reunions(pool.deal(traded, merger.largest)) >= reunions(later.pools)
    }
  }

  // Only equal places have moved, and only if that parted somebody.
  by_letter = draw.places.filter(it => later.seeds.has(it)).sorted_by(it => merit(it, later.block))
  plain = pool.deal(by_letter, merger.largest)
  expect later.pools.map(standings) == plain.map(standings)
  expect later.pools == plain or reunions(later.pools) < reunions(plain)
}

fn standings(members: List<Place>) -> List<(Source, Int)> {
  members.map(it => (it.source, it.rank))
}
