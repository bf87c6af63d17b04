// Cuts a draw into panels, each of which fits on a sheet, and says how tall each one has to be.
import ../rules/bracket
import ../rules/draw { Draw }
import ../rules/race { PoolId }
import ../rules/stage { Stage }
import ./branches { Branch }
import ./columns
import ./items { Item, has_row, is_drawn, is_in_stage, is_listed, shows }
import ./measures {
  body_height, bronze_drop, heading_height, lanes_per_card, list_row, podium_columns, podium_steps,
  pool_header_height, round_title_height, signposts_height, tallest_lane,
}

part proofs/panels

pub type Height = Int where 0 <= it <= body_height

// The rows from `first` up to `end`, of a list that may run over several sheets.
pub data Rows { first: Size, end: Size }

pub type Content =
  | pool(PoolId)
  | bracket(Branch)
  | podium(stage: Size, rows: Rows)
  | start_list(Rows)
  | running_order(Rows)

// A panel takes the sheet's whole width, and grows towards `most` if there's room.
pub data Panel { content: Content, least: Height, most: Int } where least <= most

// These are the least and the most for a dog's row in a pool.
const lowest_pool_row = 12
const tallest_pool_row = 17

// These are for a card in a bracket's first round. A name needs a lane of 6 mm, clear of its lines.
const lowest_card = 6 * lanes_per_card + 1
const tallest_card = 40

// A final that has no rounds before it still needs room for its title.
const lowest_tree = 32

// The final is halfway down, less half its signposts, and the race for third has to end below it.
const lowest_tree_with_bronze =
  2 * whole_millimeters(bronze_drop + tallest_lane + signposts_height / 2.0)

// A podium's first sheet has its steps, and this many rows of its list.
const steps_height = 72
const podium_rows = 9

fn whole_millimeters(length: F64) -> Int {
  length.ceil().to_int() else panic("this isn't a length")
}

pub spec fn times_shown(stages: [Stage], all: [Panel], item: Item) -> Int {
  all.count(it => shows(stages, it.content, item))
}

spec fn shows_stage(all: [Panel], stages: [Stage], at: Size) -> Bool {
  at < stages.size and every item: Item {
    times_shown(stages, all, item) == Int(is_in_stage(item, stages[at], at))
  }
}

pub fn panels_for(draw: Draw) -> List<Panel> {
  // Every pool, race, bye and podium place is in exactly one panel, and nothing else is in any.
  claim every item: Item {
    times_shown(draw.stages, result, item) == Int(is_drawn(item, draw.stages))
  }

  var panels = List<Panel>()
  for at, stage in draw.stages {
    invariant every item: Item {
      times_shown(draw.stages, panels, item) == Int(is_drawn(item, draw.stages[..at]))
    }

    if not stage.is_printed() { continue }
    panels.append(match stage.block.kind {
      :pools(_) => pool_panels(draw.stages, at)
      :knockout(_) => bracket_panels(draw.stages, at)
      :podium => podium_panels(draw.stages, at)
    })
  }

  panels
}

fn panel(content: Content, least: Int, most: Int) -> Panel {
  Panel { content, least: heading_height + least, most: heading_height + max(least, most) }
}

fn pool_panels(stages: [Stage], at: Size) -> List<Panel> {
  proved require at < stages.size and stages[at].block.kind is :pools(_)
  claim shows_stage(result, stages, at)

  all = List.filled_by(stages[at].pools.size, index => {
    rows = stages[at].pools[index].size
    panel(
      :pool(PoolId { stage: at, index }),
      pool_header_height + lowest_pool_row * rows,
      pool_header_height + tallest_pool_row * rows,
    )
  })

  prove every item: Item {
    times_shown(stages, all, item) == Int(is_in_stage(item, stages[at], at))
  } by {
    if item is :pool(id) and id.index < all.size {
      count_differs_at(all, id.index, it => shows(stages, it.content, item), _ => false)
    }
  }

  all
}

fn bracket_panels(stages: [Stage], at: Size) -> List<Panel> {
  proved require at < stages.size and stages[at].block.kind is :knockout(_)
  proved require stages[at].seeds.size >= 2 and stages[at].pools.is_empty()
  claim shows_stage(result, stages, at)

  parts = branches.split(at, stages[at].seeds.size)
  all = parts.map(it => bracket_panel(it, stages[at]))
  prove every item: Item {
    times_shown(stages, all, item) == Int(is_in_stage(item, stages[at], at))
  } by {
    branches_show_once(all, parts, stages, at, item)
  }

  all
}

fn bracket_panel(branch: Branch, stage: Stage) -> Panel {
  claim result.content == :bracket(branch)

  cards = branch.columns()[0].size
  lowest = if branch.has_bronze(stage) { lowest_tree_with_bronze } else { lowest_tree }
  panel(
    :bracket(branch),
    round_title_height + max(lowest_card * cards, lowest),
    round_title_height + tallest_card * cards,
  )
}

fn podium_panels(stages: [Stage], at: Size) -> List<Panel> {
  proved require at < stages.size
    and stages[at].block.kind is :podium
    and stages[at].pools.is_empty()
  claim shows_stage(result, stages, at)

  in_runs(stages[at].seeds.size, podium_steps + podium_rows * podium_columns).map(rows => {
    (steps, listed) = if rows.first == 0 {
      (steps_height, max(rows.end - podium_steps, 0))
    } else {
      (0, rows.end - rows.first)
    }

    least = steps + list_row * listed.ceil_div(podium_columns)
    panel(:podium(at, rows), least, least + steps)
  })
}

// The start list and the running order, each in two columns. `entrants` and `races` say of each row
// whether it has a heading.
pub fn lists_for(entrants: [Bool], races: [Bool]) -> List<Panel> {
  // Every entrant and every race has exactly one line.
  claim every item: Item {
    times_shown([], result, item) == Int(is_listed(item, entrants.size, races.size))
  }

  per_column = (body_height - heading_height) / list_row
  dog_rows = columns.in_sheets(entrants, per_column)
  race_rows = columns.in_sheets(races, per_column)
  start_list = dog_rows.map(rows => list_panel(:start_list(rows), entrants[rows.first..rows.end]))
  running_order =
    race_rows.map(rows => list_panel(:running_order(rows), races[rows.first..rows.end]))
  prove every item: Item {
    times_shown([], start_list, item) == Int(is_listed(item, entrants.size, 0))
  } by {
    if item is :entrant(row) { rows_show_once(start_list, dog_rows, [], item, row) }
  }

  prove every item: Item {
    times_shown([], running_order, item) == Int(is_listed(item, 0, races.size))
  } by {
    if item is :turn(row) { rows_show_once(running_order, race_rows, [], item, row) }
  }

  start_list + running_order
}

fn list_panel(content: Content, headed: [Bool]) -> Panel {
  lines = columns.fold(headed).lines
  panel(content, list_row * lines, 2 * list_row * lines)
}

fn in_runs(count: Size, longest: Size) -> List<Rows> {
  require longest > 0
  claim every row: Size { result.count(it => has_row(it, row)) == Int(row < count) }

  var runs = List<Rows>(), first: Size = 0
  while first < count {
    end = min(first + longest, count)
    runs.push(Rows { first, end })
    first = end
  }

  runs
}
