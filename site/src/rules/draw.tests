import ./blocks { Feed, Kind, PoolSize, Rank, Source }
import ./race { MatchId, PoolId, Runner }

fn block(id: Int, kind: Kind, source: Source, first: Rank = 1, last: Rank? = none) -> Block {
  Block { id, name: "", kind, feeds: [Feed { source, first, last }] }
}

fn two_cups(largest: PoolSize) -> List<Block> {
  [
    block(1, :pools(largest), :entrants),
    block(2, :knockout(true), :block(1), last: 2),
    block(3, :knockout(false), :block(1), first: 3),
    block(4, :podium, :block(2), last: 3),
  ]
}

test "fourteen dogs in pools of four, with a cup for the top two and another for the rest" {
  day = Draw(14, two_cups(4))
  expect day.stages.map(it => it.seeds.size) == [14, 8, 6, 3]
  expect day.stages.map(it => it.races.size) == [18, 8, 5, 0]
  expect day.stages.map(it => it.byes()) == [0, 0, 2, 0]
  expect day.races.size == 31
  expect day.races[30].fixture == :knockout(MatchId { stage: 1, id: 1 })
  for at in 1..31 { expect not day.races[at - 1].may_share_a_dog(day.races[at]) }
}

test "a place that two blocks ask for goes to the first" {
  greedy = [
    block(1, :knockout(false), :entrants, last: 5),
    block(2, :pools(4), :entrants, first: 4),
  ]
  expect Draw(8, greedy).stages.map(it => it.seeds.map(seed => seed.rank))
    == [[1, 2, 3, 4, 5], [6, 7, 8]]
}

expect Draw(0, two_cups(4)).races.is_empty() and Draw(1, two_cups(4)).races.is_empty()

type Few = Int where 1 <= it <= 5
type Field = Int where 0 <= it <= 40
data Wish { back: Few, first: Few, last: Few? }
data Sketch { kind: Kind, wish: Wish, second_wish: Wish? }

fn blocks_from(sketches: [Sketch]) -> List<Block> {
  List.filled_by(min(sketches.size, 6), id => {
    feeds = [some(sketches[id].wish), sketches[id].second_wish]
      .filter_map(it => it)
      .map(wish => Feed {
        source: if wish.back > id { :entrants } else { :block(id - wish.back) },
        first: wish.first,
        last: wish.last.map(more => Rank(wish.first + more - 1)),
      })

    Block { id, name: "", kind: sketches[id].kind, feeds }
  })
}

// This runs the day with real dogs, as the stewards would, knowing only the results so far.
test "any day can be run in order, and every dog ends it in one place" (
  field: Field,
  sketches: List<Sketch>,
) {
  day = Draw(field, blocks_from(sketches))
  var dogs = Map<Runner, Int>(), met = Map<PoolId, List<(Int, Int)>>()
  for dog in 0..field { dogs[:entrant(dog)] = dog }

  for at, race in day.races {
    red = copy (dogs.get(race.red) else panic("red isn't known yet"))
    blue = copy (dogs.get(race.blue) else panic("blue isn't known yet"))
    expect red != blue
    match race.fixture {
      :knockout(id) => {
        dogs[:winner(id)] = if at % 3 == 0 { red } else { blue }
        dogs[:loser(id)] = if at % 3 == 0 { blue } else { red }
      }
      :pool(id, _) => {
        edit pairs = met.get_or_insert(id, [])
        expect not pairs.has((red, blue)) and not pairs.has((blue, red))
        pairs.push((red, blue))
        members = day.stages[id.stage].pools[id.index]
        if pairs.size < members.size * (members.size - 1) / 2 { continue }
        for n, member in members {
          dogs[:placed(id, members.size - n)] = dogs.get(member.runner) else panic("never ran")
        }
      }
    }
  }

  ends = day.open + day.stages.filter(it => it.races.is_empty()).flat_map(it => it.seeds)
  expect ends.map(it => dogs.get(it.runner) else -1).sorted() == List.filled_by(field, dog => dog)
}
