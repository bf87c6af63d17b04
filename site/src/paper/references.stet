// The words that tie the sheets together: where each runner comes from, and where they go next.
import ../rules/bracket
import ../rules/draw { positions_fed }
import ../rules/race { Fixture, PoolId, Runner, settles }
import ../rules/seeding { has_runner }
import ../rules/words
import ./index { is_next_for }
import ./items { Item, item_for }
import ./wall { Wall, prints }

// Where a reference is printed. It names a page or a block only if that's another one.
pub data Spot { page: Int, stage: Size? = none }

// The text is a name, then the page that the item is printed on if that's another, and then `rest`.
spec fn refers_to(text: Str, wall: Wall, spot: Spot, name: Str, item: Item, rest: Str) -> Bool {
  any page: Int {
    prints(wall, item, page)
      and text
        == if page == spot.page {
          "{name}{rest}"
        } else {
          "{name}, {wall.say(:short_page)} {page}{rest}"
        }
  }
}

spec fn points_to(
  sign: Onward,
  wall: Wall,
  spot: Spot,
  name: Str,
  item: Item,
  stage: Size,
) -> Bool {
  sign.stage == stage
    and stage < wall.division.draw.stages.size
    and refers_to(
      sign.text,
      wall,
      spot,
      name,
      item,
      if spot.stage == stage { "" } else { " ({wall.block_name(stage)})" },
    )
}

fn page_note(wall: Wall, page: Int, spot: Spot) -> Text {
  if page == spot.page { "" } else { ", {wall.say(:short_page)} {page}" }
}

// Such as "Zorro", "2nd in pool B" or "Winner of race 12".
pub fn runner_name(wall: Wall, runner: Runner) -> Text {
  match runner {
    :entrant(at) => wall.division.plan.entrants[at].dog
    :placed(pool, rank) =>
      "{wall.language().ordinal(rank)} {wall.say(:within)} {wall.pool_name(pool)}"
    :winner(id) => "{wall.say(:winner_of)} {wall.say(:race)} {wall.number_of(id)}"
    :loser(id) => "{wall.say(:loser_of)} {wall.say(:race)} {wall.number_of(id)}"
  }
}

spec fn result_name(wall: Wall, runner: Runner, race_number: Int) -> Str {
  match runner {
    :entrant(_) => ""
    :placed(pool, rank) =>
      "{wall.language().ordinal(rank)} {wall.say(:within)} {wall.pool_name(pool)}"
    :winner(_) => "{wall.say(:winner_of)} {wall.say(:race)} {race_number}"
    :loser(_) => "{wall.say(:loser_of)} {wall.say(:race)} {race_number}"
  }
}

// Such as "2nd in pool B, p. 1".
pub fn comes_from(wall: Wall, runner: Runner, spot: Spot) -> Text {
  // It names the race or the pool that settles who the runner is, and the page that has its result.
  claim every at, race in wall.division.draw.races {
    if settles(race, runner) {
      name = result_name(wall, runner, wall.division.races_before + at + 1)
      refers_to(result, wall, spot, name, item_for(race.fixture), "")
    }
  }

  page = match runner {
    :entrant(_) => spot.page
    :placed(pool, _) => wall.page_of_item(:pool(pool))
    :winner(id) | :loser(id) => wall.page_of(:knockout(id))
  }

  runner_name(wall, runner) + page_note(wall, page, spot)
}

// `stage` is the block that it points to, and is none for a runner who goes no further.
pub data Onward { text: Text, stage: Size? }

// Such as "race 21, p. 3 (Main cup)". The block's name is last, since a long one gets cut short.
pub fn goes_to(wall: Wall, runner: Runner, spot: Spot) -> Onward {
  // Whichever race, pool or podium has the runner, it names that and the page that it's printed on.
  claim every at, race in wall.division.draw.races {
    if race.fixture is :knockout(id) and race.has(runner) {
      name = "{wall.say(:race)} {wall.division.races_before + at + 1}"
      points_to(result, wall, spot, name, :card(id), id.stage)
    }
  }

  claim every id: PoolId {
    if is_next_for(:pool(id), runner, wall.division.draw) {
      points_to(result, wall, spot, wall.pool_name(id), :pool(id), id.stage)
    }
  }

  claim every at, stage in wall.division.draw.stages {
    every step in 0..stage.seeds.size {
      if is_next_for(:podium(at, step), runner, wall.division.draw) {
        points_to(result, wall, spot, step_name(wall, at, step), :step(at, step), at)
      }
    }
  }

  // It never sends home a dog that's expected somewhere, or sends on one that isn't.
  claim (result.stage is none) == (positions_fed(wall.division.draw.stages, runner) == 0)

  prove every race in wall.division.draw.races {
    if race.fixture is :knockout(id) and race.has(runner) {
      is_next_for(:knockout(id), runner, wall.division.draw)
    }
  }

  (position, page, stage) = match wall.destination(runner) {
    :pool(id) => (wall.pool_name(id), wall.page_of_item(:pool(id)), id.stage)
    :knockout(id) =>
      ("{wall.say(:race)} {wall.number_of(id)}", wall.page_of(:knockout(id)), id.stage)
    :podium(at, step) => (step_name(wall, at, step), wall.page_of_item(:step(at, step)), at)
    :finished(rank, is_shared) => return Onward {
      text: farewell(wall, runner, rank, is_shared),
      stage: none,
    }
  }

  block = if spot.stage == stage { "" } else { " ({wall.block_name(stage)})" }
  Onward { text: position + page_note(wall, page, spot) + block, stage }
}

fn farewell(wall: Wall, runner: Runner, rank: Int, is_shared: Bool) -> Text {
  match runner {
    :entrant(_) => wall.say(:not_racing)
    :placed(_, _) => wall.say(:finished)
    :winner(_) | :loser(_) => place_name(wall, rank, is_shared)
  }
}

fn step_name(wall: Wall, stage: Size, position: Size) -> Text {
  podium = wall.stage(stage)
  is_shared = podium.seeds.count(it => it.ties_with(podium.seeds[position])) > 1
  place_name(wall, podium.step_of(position), is_shared)
}

fn place_name(wall: Wall, rank: Int, is_shared: Bool) -> Text {
  name = "{wall.language().ordinal(rank)} {wall.say(:place)}"
  if is_shared { "{wall.say(:shared)} {name}" } else { name }
}

// Such as "Pool B" or "Semifinal".
pub fn round_name(wall: Wall, fixture: Fixture) -> Text {
  match fixture {
    :pool(id, _) => words.capitalized(wall.pool_name(id))
    :knockout(it) if it.id == bracket.bronze => wall.say(:bronze)
    :knockout(it) => wall.language().round_name(bracket.round_size(it.id))
  }
}

// Where a race's result is written, such as "p. 3 (Main cup)".
pub fn sheet_name(wall: Wall, fixture: Fixture) -> Text {
  claim any page: Int {
    prints(wall, item_for(fixture), page)
      and result == "{wall.say(:short_page)} {page} ({wall.block_name(fixture.stage())})"
  }

  "{wall.say(:short_page)} {wall.page_of(fixture)} ({wall.block_name(fixture.stage())})"
}
