// One class as it hangs on the wall: its pages, and an index of what's where. The index counts
// within the class, but the methods take and give the day's numbers, letters and pages.
import ../rules/draw
import ../rules/race { Fixture, MatchId, PoolId, Race, Runner }
import ../rules/schedule { Division }
import ../rules/stage { Stage }
import ../rules/words { Language }
import ./index { Destination }
import ./items { Item, is_drawn, item_for }
import ./paging { Page, is_on_page, times_printed }
import ./panels

pub type Wall {
  pub readonly division: Division,
  pub readonly pages: List<Page>,
  pub readonly pages_before: Int,
  numbers: index.Numbers,
  page_numbers: Map<Item, Int>,
  destinations: Map<Runner, Destination>,
}
  // Every pool, race, bye and podium place is printed once, and nothing else is.
  claim every item: Item {
    times_printed(@division.draw.stages, @pages, item) == Int(is_drawn(item, @division.draw.stages))
  }
  // So every race that has a number has one place to write its result.
  claim every race in @division.draw.races {
    times_printed(@division.draw.stages, @pages, item_for(race.fixture)) == 1
  }
  // The index is right, and leaves nothing out.
  claim index.has_numbers(@numbers, @division.draw.races)
  claim index.has_pages(@page_numbers, @division.draw.stages, @pages)
  claim index.has_destinations(@destinations, @division.draw)

pub fn Wall.new(division: Division, pages_before: Int) -> Wall {
  claim result.division == division and result.pages_before == pages_before

  draw = division.draw
  all = panels.panels_for(draw)
  pages = paging.paginate(all)
  proof paging.prints_every_panel(draw.stages, pages, all)
  proof items.races_are_drawn(draw)
  Wall {
    division,
    pages_before,
    numbers: index.numbers_of(draw.races),
    page_numbers: index.pages_of(draw.stages, pages),
    destinations: index.destinations_of(draw),
    pages,
  }
}

pub fn Wall.has_page(self, page: Int) -> Bool {
  @pages_before < page <= @pages_before + @pages.size
}

pub spec fn prints(wall: Wall, item: Item, page: Int) -> Bool {
  is_on_page(wall.division.draw.stages, wall.pages, item, page - wall.pages_before)
}

// The number of the race in which these two meet on these courses, if there is one.
pub fn Wall.number_between(self, red: Runner, blue: Runner) -> Int? {
  claim if result is some(number) {
    1 <= number - @division.races_before <= @division.draw.races.size
      and @division.draw.races[number - @division.races_before - 1].red == red
      and @division.draw.races[number - @division.races_before - 1].blue == blue
  } else {
    every race in @division.draw.races { race.red != red or race.blue != blue }
  }

  @division.races_before + (try @numbers.by_runners.get((red, blue)))
}

pub fn Wall.race_numbered(self, number: Int) -> Race {
  @division.draw.races[number - @division.races_before - 1]
}

pub fn Wall.number_of(self, id: MatchId) -> Int {
  claim 1 <= result - @division.races_before <= @division.draw.races.size
  claim every at, race in @division.draw.races {
    (race.fixture == :knockout(id)) == (result == @division.races_before + at + 1)
  }

  number = @numbers.by_match.get(id) else panic("this match isn't in the draw")
  proof race.match_is_run_once(@division.draw.races, id, number - 1)
  @division.races_before + number
}

pub fn Wall.page_of_item(self, item: Item) -> Int {
  claim every page: Int { prints(self, item, page) == (page == result) }

  found = @page_numbers.get(item) else panic("this isn't on a sheet")
  proof paging.is_on_one_page(@division.draw.stages, @pages, item, found)
  @pages_before + found
}

pub fn Wall.page_of(self, fixture: Fixture) -> Int {
  claim every page: Int { prints(self, item_for(fixture), page) == (page == result) }

  match fixture {
    :pool(id, _) => @page_of_item(:pool(id))
    :knockout(id) => @page_of_item(:card(id))
  }
}

pub fn Wall.destination(self, runner: Runner) -> Destination {
  claim index.is_next_for(result, runner, @division.draw)
  claim every it: Destination {
    if index.is_next_for(it, runner, @division.draw) { it == result }
  }

  claim (result is :finished(_, _)) == (draw.positions_fed(@division.draw.stages, runner) == 0)

  next = @destinations.get(runner) else panic("this runner isn't in the draw")
  proof index.has_one_next(next, next, runner, @division.draw)
  prove every it: Destination {
    if index.is_next_for(it, runner, @division.draw) { it == next }
  } by {
    index.has_one_next(it, next, runner, @division.draw)
  }

  next
}

// The letters run on from one block to the next, and one class to the next, so no two pools share
// one.
pub fn Wall.pool_name(self, id: PoolId) -> Text {
  earlier = @division.pools_before + @division.draw.stages[..id.stage].sum(it => it.pools.size)
  "{@say(:pool)} {words.letters(earlier + id.index)}"
}

pub fn Wall.stage(self, at: Size) -> read Stage { @division.draw.stages[at] }

pub fn Wall.block_name(self, stage: Size) -> Text { @stage(stage).block.title(@language()) }

pub fn Wall.language(self) -> Language { @division.plan.language }

pub fn Wall.say(self, word: words.Word) -> Text { @language().say(word) }
