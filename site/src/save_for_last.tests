// Whole days with a block that's saved for last, read back from the page.
import test_tabs { BrowserTab, css }
import time
import ./helpers { block, open_with, plan_for, the_twenty }
import ./rules/formats { Format }
import ./rules/plan { Plan }

with test_tabs

fn the_sixteen() -> Plan {
  Plan { ..plan_for(:two_cups, 16), first_race: time.TimeOfDay.of(10, 0, 0) }
}

fn tick(tab: BrowserTab, block: Str) {
  tab.click("Blocks")
  tab.click("Save for last: {block}")
}

fn sheets(tab: BrowserTab) -> List<Text> { tab.texts(css(".wall-sheet text")) }

// The numbers that the running order gives a block's races, or those in one of its rounds.
fn races_in(tab: BrowserTab, block: Str, round: Str? = none) -> List<Int> {
  tab.texts(css(".turn, .fixture text")).chunks(3).list().filter_map(line => {
    is_wanted = line[2].ends_with("({block})") and (round is none or round == line[1])
    if is_wanted { line[0].to_int() } else { none }
  })
}

fn span(first: Int, last: Int) -> List<Int> { List.filled_by(last - first + 1, n => first + n) }

fn expect_woven_cups(tab: BrowserTab) {
  expect races_in(tab, "Consolation cup", round: "Quarterfinal") == span(25, 28)
  expect races_in(tab, "Main cup", round: "Quarterfinal") == span(29, 32)
  expect races_in(tab, "Consolation cup", round: "Final") == [37]
  expect races_in(tab, "Main cup", round: "Final") == [39]
}

test "with nothing ticked, the two cups are woven together" {
  set_time_limit(2m)
  expect_woven_cups(open_with(the_sixteen()))
}

test "a ticked main cup is run in one piece, at the end, even if that costs a dog its rest" {
  set_time_limit(2m)
  tab = open_with(the_sixteen())
  tick(tab, "Main cup")
  expect races_in(tab, "Pools") == span(1, 24)
  expect races_in(tab, "Consolation cup") == span(25, 31)
  expect races_in(tab, "Main cup") == span(32, 39)
  expect races_in(tab, "Main cup", round: "Third place") == [38]
  expect tab.texts(css(".clock"))[31] == "11:33"
  expect tab.texts(css(".race-32 .who")) == ["1st in pool A, p. 1", "2nd in pool C, p. 2"]
  expect tab.texts(css(".standing .signpost"))[0] == "→ race 32, p. 3 (Main cup)"
  expect tab.texts(css(".figures dd"))[3] == "1 h 57 min"
  tab.click("Find a race")
  expect tab.texts(css("td:first-child", showing: "No rest")) == ["31 No rest", "38 No rest"]
}

test "the consolation cup can be last instead, or both cups can share the end" {
  set_time_limit(2m)
  tab = open_with(the_sixteen())
  before = sheets(tab)
  tick(tab, "Consolation cup")
  expect races_in(tab, "Main cup") == span(25, 32)
  expect races_in(tab, "Consolation cup") == span(33, 39)
  expect tab.texts(css(".podium :is(.step, .who)"))[..2] == ["1", "Winner of race 32, p. 3"]
  tick(tab, "Main cup")
  expect sheets(tab) == before
}

test "ticking the pools, which both cups wait for, changes no sheet" {
  set_time_limit(2m)
  tab = open_with(the_sixteen())
  if each(false, true) { tick(tab, "Main cup") }
  before = sheets(tab)
  tick(tab, "Pools")
  expect tab.is_checked("Save for last: Pools") and sheets(tab) == before
}

test "rest comes first in the rounds of a ticked knockout that a second chance waits for" {
  set_time_limit(2m)
  tab = open_with(plan_for(:second_chance, 16))
  before = tab.texts(css(".turn, .fixture text"))[..21 * 3].list()
  tick(tab, "Knockout")
  expect tab.texts(css(".turn, .fixture text"))[..21 * 3] == before
  expect races_in(tab, "Second chance", round: "Final") == [23]
  expect races_in(tab, "Knockout", round: "Semifinal") == [24, 25]
  expect races_in(tab, "Knockout", round: "Third place") == [26]
  expect races_in(tab, "Knockout", round: "Final") == [27]
  tab.click("Find a race")
  expect tab.texts(css("td:first-child", showing: "No rest"))
    == ["22 No rest", "23 No rest", "26 No rest"]
}

test "a final pool can be saved until a knockout is over" {
  set_time_limit(2m)
  var plan = plan_for(:final_pool, 12)
  rest = block(4, :knockout(false), :block(1), first: 2, name: "Knockout")

  plan.blocks = [plan.blocks[0], plan.blocks[1], rest, plan.blocks[2]]
  tab = open_with(plan)
  expect races_in(tab, "Final pool") == [19, 21, 23]
  tick(tab, "Final pool")
  expect races_in(tab, "Final pool") == span(27, 29) and races_in(tab, "Knockout") == span(19, 26)
}

test "a ticked block comes at the end of each class" {
  set_time_limit(2m)
  tab = open_with(Plan { ..the_twenty(), blocks: Format.two_cups.blocks(:english) })
  tick(tab, "Main cup")
  expect races_in(tab, "Consolation cup") == span(13, 15) + span(38, 42)
  expect races_in(tab, "Main cup") == span(16, 19) + span(43, 48)
  lines = tab.texts(css(".running-order :is(.class-heading, .turn, .clock)"))
  expect lines[39..42] == ["Class L", "20", "11:02"]
}

test "a handler's warning has the race's new number" {
  var plan = plan_for(:knockout, 4)
  for dog in 0..2 { plan.entrants[dog].handler = "Åsa" }
  plan.blocks = [
    block(1, :knockout(false), :entrants, last: 2, name: "Cup"),
    block(2, :knockout(false), :entrants, first: 3, name: "Plate"),
  ]
  tab = open_with(plan)
  expect tab.texts(css(".note")) == ["Åsa has both dogs in race 2. Move one, or find a stand-in."]
  tick(tab, "Plate")
  tab.click("Entrants")
  expect tab.texts(css(".note")) == ["Åsa has both dogs in race 1. Move one, or find a stand-in."]
}

test "a tick can be undone, and is kept over a reload and in a file" {
  set_time_limit(3m)
  tab = open_with(the_sixteen())
  before = sheets(tab)
  tick(tab, "Main cup")
  after = sheets(tab)
  expect after != before
  tab.click("Undo")
  expect sheets(tab) == before and not tab.is_checked("Save for last: Main cup")
  tab.click("Redo")
  tab.reload()
  expect sheets(tab) == after

  for step in ["File", "Save to a file", "File", "New event", "File"] { tab.click(step) }
  expect tab.is_visible("The wall is bare")
  tab.add_file("day.json", "application/json", tab.downloads()[0].body)
  tab.type("Open a saved plan", "day.json")
  tab.click("Blocks")
  expect sheets(tab) == after and tab.is_checked("Save for last: Main cup")
}

// The sixteen, as the page saved them before a block could be ticked.
fn saved_before_ticks() -> Text {
  dogs = span(0, 15).map(id => `{"id":` + "{id}" + `,"dog":"D` + "{id + 1}" + `","handler":""}`)
  `{"title":"","details":"","entrants":[`
    + dogs.join(",")
    + `],"blocks":[`
    + `{"id":1,"name":"Pools","kind":{"pools":4},"feeds":[{"source":"entrants","first":1}]},`
    + `{"id":2,"name":"Main cup","kind":{"knockout":true},`
    + `"feeds":[{"source":{"block":1},"first":1,"last":2}]},`
    + `{"id":3,"name":"Consolation cup","kind":{"knockout":false},`
    + `"feeds":[{"source":{"block":1},"first":3}]},`
    + `{"id":4,"name":"Podium","kind":"podium","feeds":[{"source":{"block":2},"first":1,"last":3}]}],`
    + `"language":"english","paper":"a4","has_lists":true,"first_race":"10:00:00","minutes_per_race":3,`
    + `"by_size":{"is_on":false,"joins":[],"is_largest_first":false,"minutes_to_change":5}}`
}

test "a plan from before there were ticks opens with none, and with the same sheets" {
  set_time_limit(2m)
  tab = open_with(the_sixteen())
  expected = sheets(tab)
  tab.store(:unsent, "plan", saved_before_ticks())
  tab.reload()
  expect_woven_cups(tab)
  expect sheets(tab) == expected
  tab.click("Blocks")
  for block in ["Pools", "Main cup", "Consolation cup"] {
    expect not tab.is_checked("Save for last: {block}")
  }
}
