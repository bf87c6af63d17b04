// Whole days with a block that's saved for last, read back from the page.
import test_tabs { BrowserTab, css }
import ./helpers { block, open_with, plan_for, sheet_texts, the_sixteen, the_twenty }
import ./rules/formats { Format }
import ./rules/plan { Plan }

with test_tabs

fn tick(tab: BrowserTab, block: Str) {
  tab.click("Blocks")
  tab.click("Save for last: {block}")
}

// The numbers that the running order gives a block's races, or those in one of its rounds.
fn races_in(tab: BrowserTab, block: Str, round: Str? = none) -> List<Int> {
  tab.texts(css(".turn, .fixture text")).chunks(3).list().filter_map(line => {
    is_wanted = line[2].ends_with("({block})") and (round is none or round == line[1])
    if is_wanted { line[0].to_int() } else { none }
  })
}

fn span(first: Int, last: Int) -> List<Int> { List.filled_by(last - first + 1, n => first + n) }

pub fn expect_woven_cups(tab: BrowserTab) {
  expect races_in(tab, "Consolation cup", round: "Quarterfinal") == span(25, 28)
  expect races_in(tab, "Main cup", round: "Quarterfinal") == span(29, 32)
  expect races_in(tab, "Consolation cup", round: "Final") == [37]
  expect races_in(tab, "Main cup", round: "Final") == [39]
}

test "with nothing ticked, the two cups are woven together" {
  set_time_limit(2m)
  expect_woven_cups(open_with(the_sixteen()))
}

test "a ticked main cup is run in one piece, at the end, even if that costs a dog its rest" {
  set_time_limit(2m)
  tab = open_with(the_sixteen())
  tick(tab, "Main cup")
  expect races_in(tab, "Pools") == span(1, 24)
  expect races_in(tab, "Consolation cup") == span(25, 31)
  expect races_in(tab, "Main cup") == span(32, 39)
  expect races_in(tab, "Main cup", round: "Third place") == [38]
  expect tab.texts(css(".clock"))[31] == "11:33"
  expect tab.texts(css(".race-32 .who")) == ["1st in pool A, p. 1", "2nd in pool C, p. 2"]
  expect tab.texts(css(".standing .signpost"))[0] == "→ race 32, p. 3 (Main cup)"
  expect tab.texts(css(".figures dd"))[3] == "1 h 57 min"
  tab.click("Find a race")
  expect tab.texts(css("td:first-child", showing: "No rest")) == ["31 No rest", "38 No rest"]
}

test "the consolation cup can be saved for last, or both cups can share the end" {
  set_time_limit(2m)
  tab = open_with(the_sixteen())
  before = sheet_texts(tab)
  tick(tab, "Consolation cup")
  expect races_in(tab, "Main cup") == span(25, 32)
  expect races_in(tab, "Consolation cup") == span(33, 39)
  expect tab.texts(css(".podium :is(.step, .who)"))[..2] == ["1", "Winner of race 32, p. 3"]
  tick(tab, "Main cup")
  expect sheet_texts(tab) == before
}

test "ticking the pools, which both cups wait for, changes no sheet" {
  set_time_limit(2m)
  tab = open_with(the_sixteen())
  if each(false, true) { tick(tab, "Main cup") }
  before = sheet_texts(tab)
  tick(tab, "Pools")
  expect tab.is_checked("Save for last: Pools") and sheet_texts(tab) == before
}

test "rest comes first in the rounds of a ticked knockout that a second chance waits for" {
  set_time_limit(2m)
  tab = open_with(plan_for(:second_chance, 16))
  before = tab.texts(css(".turn, .fixture text"))[..21 * 3].list()
  tick(tab, "Knockout")
  expect tab.texts(css(".turn, .fixture text"))[..21 * 3] == before
  expect races_in(tab, "Second chance", round: "Final") == [23]
  expect races_in(tab, "Knockout", round: "Semifinal") == [24, 25]
  expect races_in(tab, "Knockout", round: "Third place") == [26]
  expect races_in(tab, "Knockout", round: "Final") == [27]
  tab.click("Find a race")
  expect tab.texts(css("td:first-child", showing: "No rest"))
    == ["22 No rest", "23 No rest", "26 No rest"]
}

test "a final pool can be saved until a knockout is over" {
  set_time_limit(2m)
  var plan = plan_for(:final_pool, 12)
  rest = block(4, :knockout(false), :block(1), first: 2, name: "Knockout")

  plan.blocks = [plan.blocks[0], plan.blocks[1], rest, plan.blocks[2]]
  tab = open_with(plan)
  expect races_in(tab, "Final pool") == [19, 21, 23]
  tick(tab, "Final pool")
  expect races_in(tab, "Final pool") == span(27, 29) and races_in(tab, "Knockout") == span(19, 26)
}

test "a ticked block comes at the end of each class" {
  set_time_limit(2m)
  tab = open_with(Plan { ..the_twenty(), blocks: Format.two_cups.blocks(:english) })
  tick(tab, "Main cup")
  expect races_in(tab, "Consolation cup") == span(13, 15) + span(38, 42)
  expect races_in(tab, "Main cup") == span(16, 19) + span(43, 48)
  lines = tab.texts(css(".running-order :is(.class-heading, .turn, .clock)"))
  expect lines[39..42] == ["Class L", "20", "11:02"]
}

test "after a tick, a handler's warning has the race's new number" {
  var plan = plan_for(:knockout, 4)
  for dog in 0..2 { plan.entrants[dog].handler = "Åsa" }
  plan.blocks = [
    block(1, :knockout(false), :entrants, last: 2, name: "Cup"),
    block(2, :knockout(false), :entrants, first: 3, name: "Plate"),
  ]
  tab = open_with(plan)
  expect tab.texts(css(".note")) == ["Åsa has both dogs in race 2. Move one, or find a stand-in."]
  tick(tab, "Plate")
  tab.click("Entrants")
  expect tab.texts(css(".note")) == ["Åsa has both dogs in race 1. Move one, or find a stand-in."]
}
