// A plan as it hangs on the wall: its draw, its pages, and an index of what's where.
import ../rules/bracket
import ../rules/draw { Draw }
import ../rules/plan { Plan }
import ../rules/race { Fixture, MatchId, PoolId, Race, Runner }
import ../rules/words
import ./paging { Page }
import ./panels { Content }

// Where a runner goes next. One who goes no further has just a rank.
pub type Destination =
  | pool(PoolId)
  | knockout(MatchId)
  | podium(stage: Size, position: Size, page: Int)
  | finished(rank: Int, is_shared: Bool)

pub type Wall {
  pub readonly plan: Plan,
  pub readonly draw: Draw,
  pub readonly pages: List<Page>,
  numbers: Map<(Runner, Runner), Int> = Map(),
  match_numbers: Map<MatchId, Int> = Map(),
  match_pages: Map<MatchId, Int> = Map(),
  pool_pages: Map<PoolId, Int> = Map(),
  destinations: Map<Runner, Destination> = Map(),
}

pub fn Wall.new(plan: Plan) -> Wall {
  day = Draw(plan.entrants.size, plan.blocks)
  var pages = paging.paginate(panels.panels_for(day))
  if plan.has_lists {
    pages.append(paging.paginate(panels.lists_for(plan.entrants.size, day)))
  }

  var wall = Wall { plan, draw: day, pages }

  // A place is the end of the day, unless a panel or a race turns out to have it.
  for place in day.places {
    is_shared = day.places.count(other => other.ties_with(place)) > 1
    wall.destinations[place.runner] = :finished(place.rank, is_shared)
  }

  for at, page in pages {
    for panel in page.panels { wall.index_panel(day, panel.content, at + 1) }
  }

  for at, race in day.races { wall.index_race(race, at + 1) }

  wall
}

fn Wall.index_panel(edit self, day: Draw, content: Content, page: Int) {
  match content {
    :start_list(_) | :running_order(_) => {}
    :pool(id) => {
      @pool_pages[id] = page
      for member in day.stages[id.stage].pools[id.index] {
        @destinations[member.runner] = :pool(id)
      }
    }
    :bracket(branch) => {
      for id in branch.columns().flatten() {
        @match_pages[MatchId { stage: branch.stage, id }] = page
      }

      if branch.root == bracket.final {
        @match_pages[MatchId { stage: branch.stage, id: bracket.bronze }] = page
      }
    }
    :podium(at, rows) => for position in rows.first..rows.end {
      @destinations[day.stages[at].seeds[position].runner] = :podium(at, position, page)
    }
  }
}

fn Wall.index_race(edit self, race: Race, number: Int) {
  @numbers[(race.red, race.blue)] = number
  if race.fixture is :knockout(id) {
    @match_numbers[id] = number
    @destinations[race.red] = :knockout(id)
    @destinations[race.blue] = :knockout(id)
  }
}

// The number of the race in which these two meet on these courses, if there is one.
pub fn Wall.number_between(self, red: Runner, blue: Runner) -> Int? { @numbers.get((red, blue)) }

pub fn Wall.number_of(self, id: MatchId) -> Int {
  @match_numbers.get(id) else panic("this match isn't in the draw")
}

pub fn Wall.page_of(self, fixture: Fixture) -> Int {
  match fixture {
    :pool(id, _) => @page_of_pool(id)
    :knockout(id) => @match_pages.get(id) else panic("this match isn't on a sheet")
  }
}

pub fn Wall.page_of_pool(self, id: PoolId) -> Int {
  @pool_pages.get(id) else panic("this pool isn't on a sheet")
}

pub fn Wall.destination(self, runner: Runner) -> Destination {
  @destinations.get(runner) else panic("this runner isn't in the draw")
}

// The letters run on from one block to the next, so that no two pools share one.
pub fn Wall.pool_name(self, id: PoolId) -> Text {
  earlier = @draw.stages[..id.stage].sum(it => it.pools.size)
  "{@say(:pool)} {words.letters(earlier + id.index)}"
}

pub fn Wall.block_name(self, stage: Size) -> Text {
  @draw.stages[stage].block.title(@plan.language)
}

pub fn Wall.say(self, word: words.Word) -> Text { @plan.language.say(word) }
