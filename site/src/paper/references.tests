import ../helpers { numbered_dogs, sized_plan, the_twenty }
import ../rules/entrants { max_entrants }
import ../rules/formats { Format }
import ../rules/plan { Plan }
import ../rules/race { MatchId, PoolId }
import ../rules/schedule { Schedule }
import ../rules/sizes { DogSize }
import ../rules/sketches { Field, Sketch, blocks_from }
import ./printout { Printout }

fn wall_for(format: Format, field: Size, language: words.Language = :english) -> Wall {
  walls(Plan { entrants: numbered_dogs(field), blocks: format.blocks(language), language })[0]
}

fn walls(plan: Plan) -> List<Wall> { Printout(Schedule(plan)).walls }

// Eight dogs make two pools on page 1, with twelve races. The semifinals are 13 and 14, on page 2.
test "a reference names the page and the block only when they're others" {
  sheets = wall_for(:one_cup, 8)
  (in_pool, in_cup) = (Spot { page: 1, stage: 0 }, Spot { page: 2, stage: 1 })
  pool_a = PoolId { stage: 0, index: 0 }
  semifinal = MatchId { stage: 1, id: 3 }
  expect goes_to(sheets, :placed(pool_a, 1), in_pool).text == "race 13, p. 2 (Knockout)"
  expect goes_to(sheets, :placed(pool_a, 2), in_pool).text == "race 14, p. 2 (Knockout)"
  expect goes_to(sheets, :placed(pool_a, 3), in_pool)
    == Onward { text: "Finished for the day", stage: none }
  expect comes_from(sheets, :placed(pool_a, 2), in_cup) == "2nd in pool A, p. 1"
  expect comes_from(sheets, :loser(semifinal), in_cup) == "Loser of race 13"
  expect goes_to(sheets, :loser(semifinal), in_cup).text == "race 15"
  expect goes_to(sheets, :winner(semifinal), in_cup).text == "race 16"
  expect goes_to(sheets, :winner(MatchId { stage: 1, id: 0 }), in_cup).text
    == "3rd place, p. 3 (Podium)"
  expect goes_to(sheets, :loser(MatchId { stage: 1, id: 0 }), in_cup).text == "4th place"
}

test "a split bracket points on to its last rounds, in Swedish too" {
  sheets = wall_for(:knockout, 32, :swedish)
  spot = Spot { page: 1, stage: 0 }
  expect goes_to(sheets, :winner(MatchId { stage: 0, id: 3 }), spot).text == "lopp 32, s. 3"
  expect goes_to(sheets, :loser(MatchId { stage: 0, id: 7 }), spot).text == "delad 5:e plats"
}

// The claims say what a reference is, for calls that return. This shows that they do.
fn look_up_everyone(sheets: Wall) {
  spot = Spot { page: 0 }
  runners = sheets.division.draw.places.map(it => it.runner)
    + sheets.division.draw.races.flat_map(it => [it.red, it.blue])
  for runner in runners {
    expect not comes_from(sheets, runner, spot).is_empty()
    expect not goes_to(sheets, runner, spot).text.is_empty()
  }

  for heat in sheets.division.draw.races { expect not sheet_name(sheets, heat.fixture).is_empty() }
}

test "in each format, every runner has somewhere to come from and to go" {
  look_up_everyone(wall_for(Format.all[each(0..6)], each(1, 2, 3, 5, 9, 17, 40)))
}

test "in any plan, every runner has somewhere to come from and to go" (
  field: Field,
  sketched: List<Sketch>,
  has_lists: Bool,
) {
  plan = Plan { entrants: numbered_dogs(field), blocks: blocks_from(sketched), has_lists }
  for it in walls(plan) { look_up_everyone(it) }
}

test "in any class, every runner has somewhere to come from and to go" (
  sizes: List<DogSize?>,
  sketched: List<Sketch>,
) {
  plan = Plan { ..sized_plan(:league, sizes.first_items(40)), blocks: blocks_from(sketched) }
  for it in walls(plan) { look_up_everyone(it) }
}

// Class S has two pools, 16 races and three pages.
test "a later class's references have the day's numbers, letters and pages" {
  large = walls(the_twenty())[1]
  first = Runner.placed(PoolId { stage: 0, index: 0 }, 1)
  champion = Runner.winner(MatchId { stage: 1, id: bracket.final })
  expect goes_to(large, :entrant(0), Spot { page: 9 }).text == "pool C, p. 4 (Pools)"
  expect comes_from(large, first, Spot { page: 4 }) == "1st in pool C"
  expect goes_to(large, first, Spot { page: 4 }).text == "race 37, p. 6 (Knockout)"
  expect comes_from(large, champion, Spot { page: 7 }) == "Winner of race 40, p. 6"
}

test "the largest field is drawn, and its references hold" {
  set_time_limit(2m)
  sheets = wall_for(:two_cups, max_entrants)

  // There are 64 pools of six races, two to a sheet, and then two cups of nine sheets each.
  expect sheets.division.draw.races.size == 64 * 6 + 128 + 127
  champion = Runner.winner(MatchId { stage: 1, id: bracket.final })
  expect comes_from(sheets, champion, Spot { page: 1 }) == "Winner of race 639, p. 41"
}
