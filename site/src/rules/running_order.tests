import ./pool
import ./race { MatchId, PoolId, Runner }

fn pool_races(index: Size, size: Size) -> List<Race> {
  pool.pairings(size).map(it => Race {
    fixture: :pool(PoolId { stage: 0, index }, it.round),
    red: :entrant(100 * index + it.red),
    blue: :entrant(100 * index + it.blue),
  })
}

test "with two pools, no dog runs twice in a row" {
  size = each(3..=8)
  woven = arrange(pool_races(0, size) + pool_races(1, size))
  for at in 1..woven.size { expect not woven[at - 1].may_share_a_dog(woven[at]) }
}

test "a race waits for the whole of the pool that feeds it, even if that leaves a dog no rest" {
  winner = Runner.placed(PoolId { stage: 0, index: 0 }, 1)
  last = Race { fixture: :knockout(MatchId { stage: 1, id: 1 }), red: winner, blue: :entrant(9) }
  expect arrange(pool_races(0, 3) + [last]).find(last) == 3
}

expect arrange([]).is_empty()
