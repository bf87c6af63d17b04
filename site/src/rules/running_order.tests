import ../helpers { ticked }
import ./draw { Draw }
import ./formats { Format }
import ./pool
import ./race { MatchId, PoolId, Runner }

const unticked = Format.one_cup.blocks(:english)

fn pool_races(index: Size, size: Size) -> List<Race> {
  pool.pairings(size).map(it => Race {
    fixture: :pool(PoolId { stage: 0, index }, it.round),
    red: :entrant(100 * index + it.red),
    blue: :entrant(100 * index + it.blue),
  })
}

test "with two pools, no dog runs twice in a row" {
  size = each(3..=8)
  woven = arrange(pool_races(0, size) + pool_races(1, size), unticked)
  for at in 1..woven.size { expect not woven[at - 1].may_share_a_dog(woven[at]) }
}

test "a race waits for the whole of the pool that feeds it, even if that leaves a dog no rest" {
  winner = Runner.placed(PoolId { stage: 0, index: 0 }, 1)
  last = Race { fixture: :knockout(MatchId { stage: 1, id: 1 }), red: winner, blue: :entrant(9) }
  expect arrange(pool_races(0, 3) + [last], unticked).find(last) == 3
}

expect arrange([], []).is_empty()

// The block that each race is in, by its position in the plan.
fn blocks_in_turn(field: Size, plan: [Block]) -> Text {
  Draw(field, plan).races.map(it => "{it.fixture.stage()}").join("")
}

test "a ticked cup waits for the other, and two that are ticked are woven as if neither were" {
  cups = Format.two_cups.blocks(:english)
  expect blocks_in_turn(16, cups)[24..] == "222211112211211"
  expect blocks_in_turn(16, ticked(cups, [1]))[24..] == "222222211111111"
  expect blocks_in_turn(16, ticked(cups, [2]))[24..] == "111111112222222"
  expect Draw(16, ticked(cups, [1, 2])).races == Draw(16, cups).races
}
