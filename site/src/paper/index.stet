// The tables that references are looked up in: each race's number, each item's page, and where each
// runner goes next.
import ../rules/bracket
import ../rules/draw { Draw, positions_fed }
import ../rules/race { MatchId, PoolId, Race, Runner }
import ../rules/seeding { has_runner }
import ../rules/stage { Stage, positions, yields }
import ./branches { Branch }
import ./items { Item, shows }
import ./paging { Page, is_on_page }
import ./panels { Content, Rows }

part proofs/index

pub data Numbers { by_runners: Map<(Runner, Runner), Int>, by_match: Map<MatchId, Int> }

pub spec fn has_numbers(numbers: Numbers, races: [Race]) -> Bool {
  (every pair, n in numbers.by_runners {
    1 <= n <= races.size and pair == (races[n - 1].red, races[n - 1].blue)
  })
    and (every id, n in numbers.by_match {
      1 <= n <= races.size and races[n - 1].fixture == :knockout(id)
    })
    and every race in races {
      numbers.by_runners.has((race.red, race.blue))
        and if race.fixture is :knockout(id) { numbers.by_match.has(id) } else { true }
    }
}

pub fn numbers_of(races: [Race]) -> Numbers {
  claim has_numbers(result, races)

  var numbers = Numbers { by_runners: Map(), by_match: Map() }
  for at, race in races {
    numbers.by_runners[(race.red, race.blue)] = at + 1
    if race.fixture is :knockout(id) { numbers.by_match[id] = at + 1 }
  }

  numbers
}

pub spec fn has_pages(numbers: Map<Item, Int>, stages: [Stage], pages: [Page]) -> Bool {
  (every item, number in numbers { is_on_page(stages, pages, item, number) })
    and every page in pages {
      every panel in page.panels { has_panel(numbers, stages, panel.content) }
    }
}

spec fn has_panel(numbers: Map<Item, Int>, stages: [Stage], content: Content) -> Bool {
  every item: Item {
    if shows(stages, content, item) { numbers.has(item) }
  }
}

pub fn pages_of(stages: [Stage], pages: [Page]) -> Map<Item, Int> {
  claim has_pages(result, stages, pages)

  var numbers = Map<Item, Int>()
  for at, page in pages {
    for n, panel in page.panels {
      invariant every item, number in numbers { is_on_page(stages, pages, item, number) }
      invariant every done in pages[..at] {
        every it in done.panels { has_panel(numbers, stages, it.content) }
      }

      invariant every it in page.panels[..n] { has_panel(numbers, stages, it.content) }

      put_all(edit numbers, items_in(stages, panel.content), at + 1)
    }
  }

  numbers
}

fn put_all(edit numbers: Map<Item, Int>, shown: [Item], page: Int) {
  claim every item: Item {
    numbers.get(item) == if shown.has(item) { some(page) } else { (old numbers).get(item) }
  }

  for item in shown { numbers[item] = page }
}

fn items_in(stages: [Stage], content: Content) -> List<Item> {
  claim every item: Item { result.has(item) == shows(stages, content, item) }

  match content {
    :pool(id) => [:pool(id)]
    :bracket(branch) => cards_in(stages, branch)
    :podium(at, rows) => row_numbers(rows).map(row => Item.step(at, row))
    :start_list(rows) => row_numbers(rows).map(row => Item.entrant(row))
    :running_order(rows) => row_numbers(rows).map(row => Item.turn(row))
  }
}

fn cards_in(stages: [Stage], branch: Branch) -> List<Item> {
  claim every item: Item { result.has(item) == shows(stages, :bracket(branch), item) }

  columns = branch.columns()
  var ids = columns.flatten()
  prove every id: Size { ids.has(id) == branches.covers(branch, id) } by {
    prove ids.count_of(id) == columns.sum(it => it.count_of(id))
  }

  if branch.has_bronze(stages[branch.stage]) { ids.push(bracket.bronze) }
  ids.map(id => Item.card(MatchId { stage: branch.stage, id }))
}

fn row_numbers(rows: Rows) -> List<Size> {
  claim every row: Size { result.has(row) == items.has_row(rows, row) }

  var found = List<Size>()
  for row in rows.first..rows.end { found.push(row) }

  found
}

// Where a runner goes next. One who goes no further has just a rank.
pub type Destination =
  | pool(PoolId)
  | knockout(MatchId)
  | podium(stage: Size, position: Size)
  | finished(rank: Int, is_shared: Bool)

// The runner really is there. Nobody who's expected anywhere is sent home.
pub spec fn is_next_for(next: Destination, runner: Runner, draw: Draw) -> Bool {
  match next {
    :pool(id) => id.stage < draw.stages.size
      and id.index < draw.stages[id.stage].pools.size
      and has_runner(draw.stages[id.stage].pools[id.index], runner)
    :knockout(id) => any race in draw.races { race.fixture == :knockout(id) and race.has(runner) }
    :podium(at, position) => at < draw.stages.size
      and draw.stages[at].block.kind is :podium
      and position < draw.stages[at].seeds.size
      and draw.stages[at].seeds[position].runner == runner
    :finished(rank, is_shared) => positions_fed(draw.stages, runner) == 0
      and any place in draw.places {
        place.runner == runner
          and place.rank == rank
          and is_shared == (draw.places.count(other => other.ties_with(place)) > 1)
      }
  }
}

spec fn are_all_next(found: Map<Runner, Destination>, draw: Draw) -> Bool {
  every runner, next in found { is_next_for(next, runner, draw) }
}

// Every entrant and every result has a destination, and it's the right one.
pub spec fn has_destinations(found: Map<Runner, Destination>, draw: Draw) -> Bool {
  are_all_next(found, draw)
    and (every place in draw.places { found.has(place.runner) })
    and every at, stage in draw.stages {
      every runner: Runner {
        if yields(stage, at, runner) { found.has(runner) }
      }
    }
}

pub fn destinations_of(draw: Draw) -> Map<Runner, Destination> {
  claim has_destinations(result, draw)

  var found = Map<Runner, Destination>()
  for at, place in draw.open {
    invariant are_all_next(found, draw) and every it in draw.open[..at] { found.has(it.runner) }

    is_shared = draw.places.count(other => other.ties_with(place)) > 1
    found[place.runner] = :finished(place.rank, is_shared)
  }

  for at in 0..draw.stages.size {
    invariant are_all_next(found, draw) and every it in draw.open { found.has(it.runner) }
    invariant every stage in draw.stages[..at] { has_stage(found, stage) }

    match draw.stages[at].block.kind {
      :pools(_) => add_pools(edit found, draw, at)
      :knockout(_) => add_bracket(edit found, draw, at)
      :podium => add_podium(edit found, draw, at)
    }
  }

  prove every runner: Runner { found.has(runner) or positions_fed(draw.stages, runner) == 0 }
  found
}

spec fn has_stage(found: Map<Runner, Destination>, stage: Stage) -> Bool {
  every runner: Runner { found.has(runner) or positions(stage, runner) == 0 }
}

spec fn adds_stage(
  before: Map<Runner, Destination>,
  after: Map<Runner, Destination>,
  draw: Draw,
  at: Size,
) -> Bool {
  at < draw.stages.size
    and are_all_next(after, draw)
    and has_stage(after, draw.stages[at])
    and every runner, _ in before { after.has(runner) }
}

fn add_pools(edit found: Map<Runner, Destination>, draw: Draw, at: Size) {
  proved require are_all_next(found, draw)
    and at < draw.stages.size
    and draw.stages[at].block.kind is :pools(_)
  claim adds_stage(old found, found, draw, at)

  for index, members in draw.stages[at].pools {
    for member in members { found[member.runner] = :pool(PoolId { stage: at, index }) }
  }
}

fn add_bracket(edit found: Map<Runner, Destination>, draw: Draw, at: Size) {
  proved require are_all_next(found, draw)
    and at < draw.stages.size
    and draw.stages[at].block.kind is :knockout(_)
  claim adds_stage(old found, found, draw, at)

  prove every race in draw.stages[at].races {
    draw.races.has(race) and race.fixture is :knockout(_)
  }

  for n, race in draw.stages[at].races {
    invariant are_all_next(found, draw) and every runner, _ in old found { found.has(runner) }
    invariant every done in draw.stages[at].races[..n] {
      found.has(done.red) and found.has(done.blue)
    }

    :knockout(id) = race.fixture else continue
    found[race.red] = :knockout(id)
    found[race.blue] = :knockout(id)
  }
}

fn add_podium(edit found: Map<Runner, Destination>, draw: Draw, at: Size) {
  proved require are_all_next(found, draw)
    and at < draw.stages.size
    and draw.stages[at].block.kind is :podium
  claim adds_stage(old found, found, draw, at)

  for position, seed in draw.stages[at].seeds { found[seed.runner] = :podium(at, position) }
}
