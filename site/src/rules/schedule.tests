import ../helpers { sized_plan, the_six, the_twenty }
import ./classes { BySize, Join }
import ./formats { Format }
import ./sizes { DogSize }
import ./sketches { Sketch, blocks_from }

test "race numbers, pools and times run on from one class to the next" {
  day = Schedule(the_twenty())
  expect day.divisions.map(it => (it.races_before, it.pools_before)) == [(0, 0), (16, 2)]
  expect [16, 17, 40].map(it => day.start_of(it)) == ["10:45", "10:53", "12:02"]
  expect day.minutes() == 125
}

test "the heights aren't changed for a class that has no races" {
  day = Schedule(the_six())
  expect day.divisions.map(it => it.draw.races.size) == [0, 1, 1, 0]
  expect [1, 2].map(it => day.start_of(it)) == ["10:00", "10:08"] and day.minutes() == 11
  expect Schedule(sized_plan(:league, [:s, :s, :m, :l, :l])).minutes() == 11
  expect Schedule(sized_plan(:league, [:s, :l])).minutes() == 0
}

// The classes as the secretary would make them: she walks up the sizes, and starts a new pile
// wherever two aren't joined.
fn piles(by_size: BySize) -> List<List<DogSize?>> {
  if not by_size.is_on { return [[:xs, :s, :m, :l, :xl, none]] }
  var found: List<List<DogSize?>> = [[:xs]]
  for at in 1..5 {
    if not by_size.joins.has(Join.all[at - 1]) { found.push([]) }
    found[found.size - 1].push(DogSize.all[at])
  }

  if by_size.is_largest_first { found.reverse() }
  found.push([none])
  found
}

test "any day is its classes, each drawn alone, with a clock that runs through them" (
  dogs: List<DogSize?>,
  by_size: BySize,
  format: Format,
  sketched: List<Sketch>?,
) {
  var plan = Plan { ..sized_plan(format, dogs.first_items(40)), by_size }
  if sketched is some(it) { plan.blocks = blocks_from(it) }
  day = Schedule(plan)
  fields = piles(by_size)
    .map(pile => plan.entrants.filter(it => pile.has(it.size)))
    .filter(it => not it.is_empty())
  expect day.divisions.size == fields.size
  expect day.dogs.map(it => plan.entrants[day.divisions[it.division].positions[it.at]])
    == fields.flatten()

  var number = 0, clock = 0
  for division, field in fields {
    alone = Draw(field.size, plan.blocks)
    expect day.divisions[division].plan.entrants == field and day.divisions[division].draw == alone
    for at in 0..alone.races.size {
      if at == 0 and number > 0 { clock += by_size.minutes_to_change }
      expect day.races[number] == Line { division, at }
      number += 1
      expect day.start_of(number)
        == "{((10 + clock / 60) % 24).zero_pad(2)}:{(clock % 60).zero_pad(2)}"
      clock += 3
    }
  }

  expect day.races.size == number and day.minutes() == clock
}
