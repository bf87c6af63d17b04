import ../helpers { block, ticked }
import ./draw { Draw }
import ./formats { Format }
import ./pool
import ./race { MatchId, PoolId, Runner }
import ./sketches { Field, Sketch, blocks_from }

const unticked = Format.one_cup.blocks(:english)

fn pool_races(index: Size, size: Size) -> List<Race> {
  pool.pairings(size).map(it => Race {
    fixture: :pool(PoolId { stage: 0, index }, it.round),
    red: :entrant(100 * index + it.red),
    blue: :entrant(100 * index + it.blue),
  })
}

test "with two pools, no dog runs twice in a row" {
  size = each(3..=8)
  woven = arrange(pool_races(0, size) + pool_races(1, size), unticked)
  for at in 1..woven.size { expect not woven[at - 1].may_share_a_dog(woven[at]) }
}

test "a race waits for the whole of the pool that feeds it, even if that leaves a dog no rest" {
  winner = Runner.placed(PoolId { stage: 0, index: 0 }, 1)
  last = Race { fixture: :knockout(MatchId { stage: 1, id: 1 }), red: winner, blue: :entrant(9) }
  expect arrange(pool_races(0, 3) + [last], unticked).find(last) == 3
}

expect arrange([], []).is_empty()

// The block that each race is in, by its position in the plan.
fn blocks_in_turn(field: Size, plan: [Block]) -> Text {
  Draw(field, plan).races.map(it => "{it.fixture.stage()}").join("")
}

test "a ticked cup waits for the other, and two that are ticked are woven as if neither were" {
  cups = Format.two_cups.blocks(:english)
  expect blocks_in_turn(16, cups)[24..] == "222211112211211"
  expect blocks_in_turn(16, ticked(cups, [1]))[24..] == "222222211111111"
  expect blocks_in_turn(16, ticked(cups, [2]))[24..] == "111111112222222"
  expect Draw(16, ticked(cups, [1, 2])).races == Draw(16, cups).races
}

test "a ticked knockout runs the rounds that a second chance waits for, and saves the rest" {
  plan = Format.second_chance.blocks(:english)
  expect Draw(16, ticked(plan, [0])).races[..21] == Draw(16, plan).races[..21]
  expect blocks_in_turn(16, ticked(plan, [0]))[21..] == "110000"
}

test "a ticked cup that nothing waits for isn't woven in with one that has to run early" {
  var cups = ticked(Format.two_cups.blocks(:english), [1, 2])
  cups[3] = block(4, :knockout(false), :block(2), first: 5, name: "Plate")

  // The plate needs the main cup's four quarterfinals, and nothing else.
  before_the_end = blocks_in_turn(16, cups)[24..].cut_last('3').0
  expect before_the_end.bytes.sorted() == "111133".bytes
}

fn is_ticked(race: Race, plan: [Block]) -> Bool { plan[race.fixture.stage()].is_saved_for_last }

// Whether an unticked race waits for this one, however many races lie between them.
fn is_waited_for(race: Race, later: [Race], plan: [Block]) -> Bool {
  var held_up: List<Race> = [race]
  for next in later {
    if held_up.any(it => it.supplies(next)) { held_up.push(next) }
  }

  held_up.any(it => not is_ticked(it, plan))
}

fn check_put_off(field: Size, plan: [Block]) {
  races = Draw(field, plan).races
  for at, race in races {
    left = races[at..]
    others = left.filter(it => not is_ticked(it, plan))
    if not is_ticked(race, plan) or others.is_empty() { continue }
    expect is_waited_for(race, left[1..], plan)
  }

  // Up to the last unticked race, the order is the one that those races would have with no ticks.
  opening = races[..(races.find_last_where(it => not is_ticked(it, plan)) else -1) + 1]
  draft = Draw(field, plan).stages.flat_map(it => it.races).filter(it => opening.has(it))
  expect arrange(draft, ticked(plan, [])) == opening
}

test "a ticked race comes before an unticked one only if one waits for it, and is then woven in" (
  field: Field,
  sketched: List<Sketch>,
) {
  check_put_off(field, blocks_from(sketched))
}

test "in each format and with any ticks, a ticked race is early only if it's waited for, and is then woven in" {
  format = Format.all[each(0..Format.all.size)]
  for ticks in 0..8 {
    plan = ticked(format.blocks(:english), [0, 1, 2].filter(at => (ticks >> at) & 1 == 1))
    for field in [5, 11, 16, 23] { check_put_off(field, plan) }
  }
}

test "ticking every block is the same as ticking none" (field: Field, sketched: List<Sketch>) {
  plan = blocks_from(sketched)
  expect Draw(field, ticked(plan, [0, 1, 2, 3, 4, 5])).races == Draw(field, ticked(plan, [])).races
}
