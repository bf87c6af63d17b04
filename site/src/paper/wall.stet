// A plan as it hangs on the wall: its draw, its pages, and an index of what's where.
import ../rules/draw { Draw }
import ../rules/plan { Plan }
import ../rules/race { Fixture, MatchId, PoolId, Runner }
import ../rules/seeding
import ../rules/words
import ./index { Destination }
import ./items { Item, is_drawn, is_listed, item_for }
import ./paging { Page, is_on_page, times_printed }
import ./panels

pub type Wall {
  pub readonly plan: Plan,
  pub readonly draw: Draw,
  pub readonly pages: List<Page>,
  numbers: index.Numbers,
  page_numbers: Map<Item, Int>,
  destinations: Map<Runner, Destination>,
}
  // Every pool, race, bye, podium place and line of a list is printed once, and nothing else is.
  claim every item: Item {
    times_printed(@draw.stages, @pages, item) == Int(is_due(item, @plan, @draw))
  }
  // So every race that has a number has one place to write its result.
  claim every race in @draw.races {
    times_printed(@draw.stages, @pages, item_for(race.fixture)) == 1
  }
  // The index is right, and leaves nothing out.
  claim index.has_numbers(@numbers, @draw.races)
  claim index.has_pages(@page_numbers, @draw.stages, @pages)
  claim index.has_destinations(@destinations, @draw)

spec fn is_due(item: Item, plan: Plan, day: Draw) -> Bool {
  is_drawn(item, day.stages)
    or (plan.has_lists and is_listed(item, plan.entrants.size, day.races.size))
}

pub fn Wall.new(plan: Plan) -> Wall {
  // It's the draw of this plan's own blocks and entrants.
  claim result.plan == plan and result.draw.stages.size == plan.blocks.size
  claim every at, it in result.draw.stages { it.block == plan.blocks[at] }
  claim every n: Size {
    seeding.has_runner(result.draw.places, :entrant(n)) == (n < plan.entrants.size)
  }

  day = Draw(plan.entrants.size, plan.blocks)
  pages = pages_for(plan, day)
  proof items.races_are_drawn(day)
  Wall {
    plan,
    numbers: index.numbers_of(day.races),
    page_numbers: index.pages_of(day.stages, pages),
    destinations: index.destinations_of(day),
    draw: day,
    pages,
  }
}

fn pages_for(plan: Plan, day: Draw) -> List<Page> {
  claim every item: Item {
    times_printed(day.stages, result, item) == Int(is_due(item, plan, day))
  }

  block_panels = panels.panels_for(day)
  var pages = paging.paginate(block_panels)
  proof paging.prints_every_panel(day.stages, pages, block_panels)
  if plan.has_lists {
    list_panels = panels.lists_for(plan.entrants.size, day)
    list_pages = paging.paginate(list_panels)
    proof paging.prints_every_panel(day.stages, list_pages, list_panels)
    pages.append(list_pages)
  }

  pages
}

pub spec fn prints(wall: Wall, item: Item, page: Int) -> Bool {
  is_on_page(wall.draw.stages, wall.pages, item, page)
}

// The number of the race in which these two meet on these courses, if there is one.
pub fn Wall.number_between(self, red: Runner, blue: Runner) -> Int? {
  claim if result is some(number) {
    1 <= number <= @draw.races.size
      and @draw.races[number - 1].red == red
      and @draw.races[number - 1].blue == blue
  } else {
    every race in @draw.races { race.red != red or race.blue != blue }
  }

  @numbers.by_runners.get((red, blue))
}

pub fn Wall.number_of(self, id: MatchId) -> Int {
  claim 1 <= result <= @draw.races.size
  claim every at, race in @draw.races { (race.fixture == :knockout(id)) == (result == at + 1) }

  number = @numbers.by_match.get(id) else panic("this match isn't in the draw")
  proof race.match_is_run_once(@draw.races, id, number - 1)
  number
}

pub fn Wall.page_of_item(self, item: Item) -> Int {
  claim every page: Int { prints(self, item, page) == (page == result) }

  found = @page_numbers.get(item) else panic("this isn't on a sheet")
  proof paging.is_on_one_page(@draw.stages, @pages, item, found)
  found
}

pub fn Wall.page_of(self, fixture: Fixture) -> Int {
  claim every page: Int { prints(self, item_for(fixture), page) == (page == result) }

  match fixture {
    :pool(id, _) => @page_of_item(:pool(id))
    :knockout(id) => @page_of_item(:card(id))
  }
}

pub fn Wall.destination(self, runner: Runner) -> Destination {
  claim index.is_next_for(result, runner, @draw)
  claim every it: Destination {
    if index.is_next_for(it, runner, @draw) { it == result }
  }

  claim (result is :finished(_, _)) == (draw.positions_fed(@draw.stages, runner) == 0)

  next = @destinations.get(runner) else panic("this runner isn't in the draw")
  proof index.has_one_next(next, next, runner, @draw)
  prove every it: Destination {
    if index.is_next_for(it, runner, @draw) { it == next }
  } by {
    index.has_one_next(it, next, runner, @draw)
  }

  next
}

// The letters run on from one block to the next, so that no two pools share one.
pub fn Wall.pool_name(self, id: PoolId) -> Text {
  earlier = @draw.stages[..id.stage].sum(it => it.pools.size)
  "{@say(:pool)} {words.letters(earlier + id.index)}"
}

pub fn Wall.block_name(self, stage: Size) -> Text {
  @draw.stages[stage].block.title(@plan.language)
}

pub fn Wall.say(self, word: words.Word) -> Text { @plan.language.say(word) }
