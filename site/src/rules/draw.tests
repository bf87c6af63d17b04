import ../helpers { block }
import ./blocks { Kind, PoolSize }
import ./formats { Format }
import ./race { MatchId, PoolId, Runner }
import ./sketches { Field, Sketch, blocks_from }

fn two_cups(largest: PoolSize) -> List<Block> {
  [
    block(1, :pools(largest), :entrants),
    block(2, :knockout(true), :block(1), last: 2),
    block(3, :knockout(false), :block(1), first: 3),
    block(4, :podium, :block(2), last: 3),
  ]
}

test "fourteen dogs in pools of four, with a cup for the top two and another for the rest" {
  draw = Draw(14, two_cups(4))
  expect draw.stages.map(it => it.seeds.size) == [14, 8, 6, 3]
  expect draw.stages.map(it => it.races.size) == [18, 8, 5, 0]
  expect draw.stages.map(it => it.byes()) == [0, 0, 2, 0]
  expect draw.races.size == 31
  expect draw.races[30].fixture == :knockout(MatchId { stage: 1, id: 1 })
  for at in 1..31 {
    expect not draw.races[at - 1].may_share_a_dog(draw.races[at])
  }
}

test "a place that two blocks ask for goes to the first" {
  greedy = [
    block(1, :knockout(false), :entrants, last: 5),
    block(2, :pools(4), :entrants, first: 4),
  ]
  expect Draw(8, greedy).stages.map(it => it.seeds.map(seed => seed.rank))
    == [[1, 2, 3, 4, 5], [6, 7, 8]]
}

test "a block that one dog reaches doesn't keep that dog from a later block" {
  lonely = [
    block(1, :pools(4), :entrants),
    block(2, each(Kind.pools(12), Kind.knockout(false)), :block(1), last: 1),
    block(3, :podium, :block(1), last: 3),
  ]
  expect Draw(4, lonely).stages[2].seeds.map(it => it.rank) == [1, 2, 3]
  expect Draw(4, lonely[..2]).open.map(it => it.rank) == [1, 2, 3, 4]
}

expect Draw(0, two_cups(4)).races.is_empty() and Draw(1, two_cups(4)).races.is_empty()

// Runs the day with real dogs, as the stewards would, knowing only the results so far. It returns
// the dog that each runner turned out to be. A pool finishes in the reverse of its seeding.
fn play(draw: Draw, field: Size) -> Map<Runner, Int> {
  var dogs = Map<Runner, Int>(), met = Map<PoolId, List<(Int, Int)>>()
  for dog in 0..field { dogs[:entrant(dog)] = dog }

  for at, race in draw.races {
    red = copy (dogs.get(race.red) else panic("red isn't known yet"))
    blue = copy (dogs.get(race.blue) else panic("blue isn't known yet"))
    expect red != blue
    match race.fixture {
      :knockout(id) => {
        dogs[:winner(id)] = if at % 3 == 0 { red } else { blue }
        dogs[:loser(id)] = if at % 3 == 0 { blue } else { red }
      }
      :pool(id, _) => {
        edit pairs = met.get_or_insert(id, [])
        expect not pairs.has((red, blue)) and not pairs.has((blue, red))
        pairs.push((red, blue))
        members = draw.stages[id.stage].pools[id.index]
        if pairs.size < members.size * (members.size - 1) / 2 { continue }
        for n, member in members {
          dogs[:placed(id, members.size - n)] = dogs.get(member.runner) else panic("never ran")
        }
      }
    }
  }

  dogs
}

fn dog_of(dogs: Map<Runner, Int>, runner: Runner) -> Int {
  dogs.get(runner) else panic("no result says who this is")
}

data Result { winner: Int, loser: Int }

// How many more races the winner of this one needs to win for the title.
fn races_left(results: [Result], at: Size) -> Int {
  winner = results[at].winner
  gap = results[at + 1..].find_where(it => it.winner == winner or it.loser == winner) else return 0
  1 + races_left(results, at + 1 + gap)
}

// The lower this is, the better a dog did. Only the race for third gives anyone a second loss.
fn shortfall(results: [Result], dog: Int) -> (Int, Int) {
  first_loss = results.find_where(it => it.loser == dog) else return (0, 0)
  (races_left(results, first_loss), results.count(it => it.loser == dog))
}

// Each dog in a block with the rank that its results earn it, which owes nothing to `Stage.places`.
fn earned_ranks(drawn: Stage, dogs: Map<Runner, Int>) -> List<(Int, Int)> {
  results = drawn.races.filter_map(race => {
    :knockout(id) = race.fixture else return none
    some(Result { winner: dog_of(dogs, :winner(id)), loser: dog_of(dogs, :loser(id)) })
  })

  var ranks = List<(Int, Int)>()
  for members in drawn.pools {
    for n, member in members { ranks.push((dog_of(dogs, member.runner), members.size - n)) }
  }

  rivals = Set.of(results.flat_map(it => [it.winner, it.loser])).keys()
  shortfalls = rivals.map(dog => shortfall(results, dog))
  for n, dog in rivals {
    ranks.push((dog, 1 + shortfalls.count(it => it < shortfalls[n])))
  }

  ranks
}

fn check_day(field: Size, plan: [Block]) {
  draw = Draw(field, plan)
  dogs = play(draw, field)
  for drawn in draw.stages {
    expect drawn.places.map(it => (dog_of(dogs, it.runner), it.rank)).sorted()
      == earned_ranks(drawn, dogs).sorted()
    expect drawn.places.all(it => it.source == :block(drawn.block.id))
  }

  entered =
    List.filled_by(field, n => Place { source: :entrants, rank: n + 1, runner: :entrant(n) })
  expect draw.places == entered + draw.stages.flat_map(it => it.places)

  ends = draw.open + draw.stages.filter(it => it.block.kind is :podium).flat_map(it => it.seeds)
  expect ends.map(it => dog_of(dogs, it.runner)).sorted() == List.filled_by(field, dog => dog)
}

test "any day can be run in order, and every dog ends it in one place, with the rank that it earned" (
  field: Field,
  sketched: List<Sketch>,
) {
  check_day(field, blocks_from(sketched))
}

test "each format can be run in order with every field up to 40, and gives each dog the rank that it earned" {
  format = Format.all[each(0..Format.all.size)]
  for field in 0..=40 { check_day(field, format.blocks(:english)) }
}

test "a podium counts from its top dog's place, and on by the number of dogs that are ahead" (
  field: Field,
  sketched: List<Sketch>,
) {
  for podium in Draw(field, blocks_from(sketched)).stages.filter(it => it.block.kind is :podium) {
    merits = podium.seeds.map(it => seeding.merit(it, podium.block))
    for at, own in merits {
      expect podium.step_of(at) == podium.seeds[0].rank + merits.count(it => it < own)
    }
  }
}

// The claims would allow the top two seeds to meet in the first round.
test "if the better seed always wins, each round has the best dogs, and its best meets its worst" {
  field = each(2, 3, 6, 13, 32, 100, 256)
  var dogs = Map<Runner, Int>(), results = List<Result>()
  for dog in 0..field { dogs[:entrant(dog)] = dog }

  for race in Draw(field, [block(1, :knockout(false), :entrants)]).races {
    :knockout(id) = race.fixture else panic("there are no pools")
    (red, blue) = (dog_of(dogs, race.red), dog_of(dogs, race.blue))
    results.push(Result { winner: min(red, blue), loser: max(red, blue) })
    dogs[:winner(id)] = min(red, blue)
  }

  expect results.size == field - 1
  for at, it in results {
    expect it.winner + it.loser == (2 << races_left(results, at)) - 1
  }
}
