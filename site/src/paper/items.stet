// What has to be printed, and what each panel prints.
import ../rules/bracket
import ../rules/draw { Draw }
import ../rules/race { Fixture, MatchId, PoolId }
import ../rules/stage { Stage }
import ./branches
import ./panels { Content, Rows }

part proofs/items

pub type Item =
  | pool(PoolId)
  | card(MatchId)  // A race in a bracket, or the bye in its place.
  | step(stage: Size, position: Size)
  | entrant(Size)  // A line of the start list.
  | turn(Size)     // A line of the running order.

// Where a race's result is written.
pub spec fn item_for(fixture: Fixture) -> Item {
  match fixture {
    :pool(id, _) => :pool(id)
    :knockout(id) => :card(id)
  }
}

pub spec fn is_in_stage(item: Item, stage: Stage, at: Int) -> Bool {
  match item {
    :pool(id) => id.stage == at and id.index < stage.pools.size
    :card(it) => it.stage == at
      and stage.block.kind is :knockout(wants_bronze)
      and stage.seeds.size >= 2
      and if it.id == bracket.bronze {
        wants_bronze and stage.seeds.size >= 4
      } else {
        it.id < bracket.round_size(stage.seeds.size - 1)
      }
    :step(podium, position) =>
      podium == at and stage.block.kind is :podium and position < stage.seeds.size
    :entrant(_) | :turn(_) => false
  }
}

pub spec fn is_drawn(item: Item, stages: [Stage]) -> Bool {
  any at, stage in stages { is_in_stage(item, stage, at) }
}

pub spec fn has_row(rows: Rows, row: Int) -> Bool { rows.first <= row < rows.end }

// The views in sheets/ have to draw just this, which their tests check.
pub spec fn shows(stages: [Stage], content: Content, item: Item) -> Bool {
  match content {
    :pool(id) => item == :pool(id)
    :bracket(branch) => item is :card(it)
      and it.stage == branch.stage
      and it.stage < stages.size
      and if it.id == bracket.bronze {
        branch.has_bronze(stages[it.stage])
      } else {
        branches.covers(branch, it.id)
      }
    :podium(stage, rows) =>
      item is :step(podium, position) and podium == stage and has_row(rows, position)
    :start_list(rows) => item is :entrant(row) and has_row(rows, row)
    :running_order(rows) => item is :turn(row) and has_row(rows, row)
  }
}

pub spec fn is_listed(item: Item, entrants: Size, races: Size) -> Bool {
  match item {
    :entrant(row) => row < entrants
    :turn(row) => row < races
    :pool(_) | :card(_) | :step(_, _) => false
  }
}
