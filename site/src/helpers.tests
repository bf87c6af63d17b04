import json
import test_tabs { BrowserTab, css, open_tab }
import time
import ./rules/blocks { Block, Feed, Kind, Rank, Source }
import ./rules/classes { BySize }
import ./rules/entrants { Entrant }
import ./rules/formats { Format }
import ./rules/plan { Plan }
import ./rules/sizes { DogSize }

// The dogs are called D1, D2 and so on, in the order of their seeding.
pub fn numbered_dogs(field: Size) -> List<Entrant> {
  List.filled_by(field, id => Entrant { id, dog: "D{id + 1}" })
}

// A block that has one feed.
pub fn block(
  id: Int,
  kind: Kind,
  source: Source,
  first: Rank = 1,
  last: Rank? = none,
  name: Str = "",
) -> Block {
  Block { id, name, kind, feeds: [Feed { source, first, last }] }
}

pub fn plan_for(format: Format, field: Size) -> Plan {
  Plan { entrants: numbered_dogs(field), blocks: format.blocks(:english) }
}

// A day that races by size from 10:00, with a dog for each of these sizes.
pub fn sized_plan(format: Format, dogs: [DogSize?]) -> Plan {
  var plan = plan_for(format, dogs.size)
  for at, size in dogs { plan.entrants[at].size = size }
  Plan { ..plan, first_race: time.TimeOfDay.of(10, 0, 0), by_size: BySize { is_on: true } }
}

// The dogs take these sizes in turn.
pub fn mixed_plan(format: Format, field: Size, sizes: [DogSize?]) -> Plan {
  sized_plan(format, List.filled_by(field, n => sizes[n % sizes.size]))
}

// D1, D3 and so on up to D15 are S, and the other twelve are L.
pub fn the_twenty() -> Plan {
  sized_plan(:one_cup, List.filled_by(20, n => some(if n < 16 and n % 2 == 0 { :s } else { :l })))
}

// Two of these six are alone in their classes.
pub fn the_six() -> Plan { sized_plan(:league, [:xs, :s, :s, :l, :l, none]) }

// Sixteen dogs in "Pools and two cups", from 10:00.
pub fn the_sixteen() -> Plan {
  Plan { ..plan_for(:two_cups, 16), first_race: time.TimeOfDay.of(10, 0, 0) }
}

// These blocks, with "Save for last" ticked in those at the given positions.
pub fn ticked(blocks: [Block], positions: [Int]) -> List<Block> {
  List.filled_by(blocks.size, at => Block { ..blocks[at], is_saved_for_last: positions.has(at) })
}

pub fn open_with(saved: Plan) -> BrowserTab {
  tab = open_tab("/")
  tab.store(:unsent, "plan", json.encode(saved))
  tab
}

// The dogs as the start list prints them.
pub fn start_list(tab: BrowserTab) -> List<Text> { tab.texts(css(".start-list .who")) }

// All the text on all the sheets.
pub fn sheet_texts(tab: BrowserTab) -> List<Text> { tab.texts(css(".wall-sheet text")) }

// The running order's races, such as "D4 v D5", with the red course first.
pub fn pairings(tab: BrowserTab) -> List<Text> {
  tab.texts(css(".running-order .who")).chunks(2).list().map(it => it.join(" v "))
}

pub fn on_page(tab: BrowserTab, page: Int, selector: Str) -> List<Text> {
  tab.texts(css(".pinned:nth-child({page}) {selector}"))
}
