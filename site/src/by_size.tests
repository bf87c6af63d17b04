// Whole days that are raced by size, read back from the page.
import test_tabs { BrowserTab, css }
import time
import ./helpers { block, on_page, open_with, pairings, sized_plan, the_six, the_twenty }

with test_tabs

// The running order's headings, each with the first and the last race under it.
fn spans(tab: BrowserTab) -> List<Text> {
  var found = List<(Text, List<Text>)>()
  for line in tab.texts(css(".running-order .class-heading, .turn")) {
    if line.to_int() is none { found.push((line, [])) } else { found[found.size - 1].1.push(line) }
  }

  found.map(((class, races)) => "{class}: {races[0]} to {races[races.size - 1]}")
}

test "twenty dogs in two sizes have pools, a knockout and a podium for each" {
  set_time_limit(2m)
  var plan = the_twenty()
  for dog in [1, 2, 12] { plan.entrants[dog - 1].handler = "Åsa" }
  tab = open_with(plan)
  expect spans(tab) == ["Class S: 1 to 16", "Class L: 17 to 40"]
  expect tab.texts(css(".class-name"))
    == ["S", "S", "S", "L", "L", "L", "L"].map(it => "Class {it}")
  expect on_page(tab, 1, ":is(.title, .who)")
    == ["Pool A", "D1", "D7", "D9", "D15", "Pool B", "D3", "D5", "D11", "D13"]
  expect on_page(tab, 4, ":is(.title, .who)")[..5] == ["Pool C", "D2", "D12", "D14", "D20"]
  expect tab.texts(css(".pool .title"))[2..] == ["Pool C", "Pool D", "Pool E"]
  expect on_page(tab, 3, ":is(.step, .who)")[..2] == ["1", "Winner of race 16, p. 2"]
  expect on_page(tab, 7, ":is(.step, .who)")[..2] == ["1", "Winner of race 40, p. 6"]

  clocks = tab.texts(css(".clock"))
  expect [16, 17, 40].map(race => clocks[race - 1]) == ["10:45", "10:53", "12:02"]
  expect tab.texts(css(".figures dd"))[3] == "2 h 5 min"
  expect tab.texts(css(".start-list :is(.class-heading, .start-number, .who)"))[15..20]
    == ["15", "D15", "Class L", "2", "D2"]
  expect tab.texts(css(".note")) == ["Åsa has both dogs in race 29. Move one, or find a stand-in."]
}

test "the largest dogs can run first, with no time to change heights" {
  set_time_limit(2m)
  tab = open_with(the_twenty())
  tab.click("Event")
  tab.click("Run the largest first")
  tab.type("Minutes to change heights", "0")
  tab.press("enter")
  expect on_page(tab, 1, ":is(.class-name, .title)") == ["Class L", "Pool A", "Pool B"]
  expect on_page(tab, 2, ":is(.class-name, .title)") == ["Class L", "Pool C"]
  expect on_page(tab, 5, ":is(.class-name, .title)") == ["Class S", "Pool D", "Pool E"]
  expect spans(tab) == ["Class L: 1 to 24", "Class S: 25 to 40"]
  expect tab.texts(css(".clock"))[24] == "11:12"
}

test "each class's byes go to its own highest seeds" {
  tab = open_with(sized_plan(:knockout, [:l, :s, :l, :s, :s, :l, :l, :l]))
  expect on_page(tab, 1, ".bye .who") == ["D2"]
  expect tab.texts(css(".bye .who"))[1..].sorted() == ["D1", "D3", "D6"]
  expect spans(tab) == ["Class S: 1 to 2", "Class L: 3 to 7"]
  expect pairings(tab)[0] == "D4 v D5" and pairings(tab)[2] == "D7 v D8"
  rounds = tab.texts(css(".fixture .bold"))
  expect rounds[1] == "Final" and rounds[6] == "Final"
}

test "a dog that's alone in its class has no race, until its size is joined to another" {
  set_time_limit(2m)
  tab = open_with(the_six())
  expect tab.texts(css(".note"))
    == ["D1 is alone in class XS.", "D6 has no size.", "D6 is alone in class “No size”."]
  signs = tab.texts(css(".start-list :is(.who, .signpost)"))
  expect signs[..2] == ["D1", "Not in any race"] and signs[10..] == ["D6", "Not in any race"]
  expect pairings(tab) == ["D2 v D3", "D4 v D5"] and tab.texts(css(".clock")) == ["10:00", "10:08"]

  tab.click("Event")
  tab.click("Join XS and S")
  expect on_page(tab, 1, ":is(.class-name, .pool .title, .pool .who)")
    == ["Class XS–S", "Pool A", "D1", "D2", "D3"]
  expect spans(tab) == ["Class XS–S: 1 to 3", "Class L: 4 to 4"]
  expect pairings(tab)[3] == "D4 v D5" and tab.texts(css(".clock"))[3] == "10:14"
}

// The dogs in each sheet's brackets.
fn brackets(tab: BrowserTab) -> List<List<Text>> {
  [1, 2].map(
    page => on_page(tab, page, ".bracket .who.bold").sorted_by(it => it[1..].to_int() else 0)
  )
}

test "places in Entrants count within the class, and follow a change of size" {
  set_time_limit(2m)
  var plan = the_twenty()
  plan.blocks = [block(1, :knockout(true), :entrants, last: 4, name: "Cup")]
  tab = open_with(plan)
  before = brackets(tab)
  expect before == [["D1", "D3", "D5", "D7"], ["D2", "D4", "D6", "D8"]]
  tab.type("Size of D2", "S")
  expect brackets(tab) == [["D1", "D2", "D3", "D5"], ["D4", "D6", "D8", "D10"]]
  tab.click("Undo")
  expect brackets(tab) == before
}

test "with the switch off, sizes are shown but make no difference" {
  set_time_limit(2m)
  var plan = the_twenty()
  plan.by_size.is_on = false
  tab = open_with(plan)
  expect tab.texts(css(".pool .who"))[..4] == ["D1", "D10", "D11", "D20"]
  expect tab.texts(css(".clock"))[16] == "10:48"
  expect tab.texts(css(".figures dd"))[1] == "40" and tab.texts(css(".figures dd"))[3] == "2 h"
  expect tab.texts(css(".start-list .dog-size"))
    == plan.entrants.map(it => "{it.size?.letters else ""}")
  expect tab.count(css(".class-heading, .class-name, .note")) == 0
}

test "the pools' letters run on past Z, and the clock past midnight, from one class to the next" {
  set_time_limit(3m)
  var plan = sized_plan(:league, List.filled_by(84, n => some(if n < 78 { :s } else { :l })))
  plan.blocks = [block(1, :pools(3), :entrants)]
  plan.first_race = time.TimeOfDay.of(20, 0, 0)
  tab = open_with(plan)
  titles = tab.texts(css(".class-name, .pool .title"))
  expect titles[titles.size - 4..] == ["Pool Z", "Class L", "Pool AA", "Pool AB"]
  expect tab.texts(css(".clock"))[77..80] == ["23:51", "23:59", "00:02"]
}
