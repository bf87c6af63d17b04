import test_tabs { BrowserTab, css, role }
import ../helpers { open_with, plan_for, the_twenty }

with test_tabs

fn open_blocks(format: Format, field: Size) -> BrowserTab {
  tab = open_with(plan_for(format, field))
  tab.click("Blocks")
  tab
}

fn add(tab: BrowserTab, kind: Str) {
  tab.click("Add a block")
  tab.click(role(:menuitem, kind))
}

test "a change to the pools runs through every block below" {
  tab = open_blocks(:two_cups, 14)
  tab.type("Pool size in Pools", "Up to 5 in a pool")
  tab.click("Race for third in Main cup")
  expect tab.texts(css(".outcome"))
    == ["14 dogs · 3 pools · 26 races", "6 dogs · 5 races · 2 byes", "8 dogs · 7 races", "4 dogs"]
}

test "a new cup takes the places that are left, and a new podium takes its best" {
  tab = open_blocks(:one_cup, 8)
  add(tab, "Knockout")
  expect tab.value("Name of block 3") == "Knockout 2" and tab.is_focused("Name of block 3")
  tab.type("Name of block 3", "Korvcupen")
  add(tab, "Podium")
  expect tab.texts(css(".title"))[2..6] == ["Knockout", "Korvcupen", "Podium", "Podium 2"]
  expect tab.texts(css(".standing .signpost"))[2].ends_with("p. 3 (Korvcupen)")
  expect tab.texts(css(".podium .who"))[3] == "Winner of race 18, p. 3"
  expect tab.count(css(".note")) == 0
}

test "a place that's asked for twice is only used once, and the page says so" {
  tab = open_blocks(:two_cups, 8)
  tab.type("Last place of Main cup, feed 1", "3rd")
  expect tab.texts(css(".race .who")).count(it => it == "3rd in pool A, p. 1") == 1
  expect tab.texts(css(".note"))
    == ["2 of these places go to Main cup instead, which is higher in the list."]
  tab.type("First place of Consolation cup, feed 1", "4th")
  expect tab.count(css(".note")) == 0
}

test "two entrants can skip the pools, by a second feed" {
  tab = open_blocks(:one_cup, 10)
  tab.type("First place of Pools, feed 1", "3rd")
  expect tab.texts(css(".note")) == ["2 entrants feed no block."]
  tab.type("Source of Knockout, feed 1", "Entrants")
  tab.click("More places for Knockout")
  expect tab.texts(css(".bye .who")) == ["D1", "D2"] and tab.count(css(".note")) == 0
  tab.click("Remove Knockout, feed 1")
  expect tab.texts(css(".outcome"))[1] == "4 dogs · 4 races"
}

test "a range can't be turned backwards" {
  tab = open_blocks(:one_cup, 8)
  tab.type("First place of Knockout, feed 1", "4th")
  expect tab.value("Last place of Knockout, feed 1") == "4"
}

test "removing a block leaves those that it fed empty, until that's undone" {
  tab = open_blocks(:one_cup, 8)
  tab.click("Remove Knockout")
  expect tab.texts(css(".note")) == ["No dog reaches this block, so it isn't printed."]
  expect tab.count(css(".podium")) == 0
  tab.click("Undo")
  expect tab.count(css(".podium .who")) == 3
}

test "a block can be moved, but not above one that feeds it" {
  tab = open_blocks(:two_cups, 8)
  for card in [3, 2] {
    tab.press_in(css(".blocks > li:nth-of-type({card}) > button"), "space")
    tab.press("up")
    tab.press("space")
    expect tab.texts(css(".title"))[1..4] == ["Pool B", "Consolation cup", "Main cup"]
  }

  expect tab.is_visible("A block has to stay below the blocks that feed it.")
}

test "a format replaces the blocks, and keeps the entrants" {
  tab = open_blocks(:two_cups, 11)
  tab.click("Start from a format")
  tab.click("Knockout with a second chance")
  expect tab.texts(css(".outcome"))
    == ["11 dogs · 11 races · 5 byes", "7 dogs · 6 races · 1 bye", "3 dogs"]
}

test "a block says what it comes to in each class" {
  tab = open_with(the_twenty())
  expect tab.texts(css(".tag"))[..4] == ["Pool A", "Pool C", "Pool B", "Pool D"]
  tab.click("Blocks")
  expect tab.texts(css(".outcome"))[..2]
    == ["Class S: 8 dogs · 2 pools · 12 races", "Class L: 12 dogs · 3 pools · 18 races"]
}

test "pools and knockouts can be saved for last, and a new one isn't" {
  tab = open_blocks(:one_cup, 8)
  tab.click("Save for last: Knockout")
  for kind in ["Pools", "Knockout", "Podium"] { add(tab, kind) }
  expect tab.count(css("label", text: "Save for last")) == 4
  expect ["Pools", "Knockout", "Pools 2", "Knockout 2"].map(
    it => tab.is_checked("Save for last: {it}")
  ) == [false, true, false, false]
}

test "a block whose name is rubbed out goes by its kind, in the sheets' language" {
  set_time_limit(2m)
  tab = open_blocks(:two_cups, 16)
  tab.type("Name of block 2", "")
  expect tab.texts(css(".bracket .title")) == ["Knockout", "Consolation cup"]
  expect tab.texts(css(".standing .signpost"))[0] == "→ race 29, p. 3 (Knockout)"
  tab.click("Event")
  tab.type("Language", "Svenska")
  expect tab.texts(css(".bracket .title")) == ["Slutspel", "B-slutspel"]
}

test "a feed whose places have gone is pointed out in its block, on the tab and before printing" {
  set_time_limit(2m)
  tab = open_blocks(:one_cup, 8)
  tab.type("Pool size in Pools", "Up to 8 in a pool")
  tab.click("More places for Knockout")
  tab.type("Source of Knockout, feed 2", "Pools")
  tab.type("First place of Knockout, feed 2", "5th")
  tab.type("Pool size in Pools", "Up to 4 in a pool")
  warning = "One of its feeds asks for places that no dog has."
  expect tab.texts(css(".outcome"))[1] == "4 dogs · 4 races"
  expect tab.texts(css(".note")) == [warning]
  expect tab.texts(css("[role=tab]")) == ["Entrants", "Blocks 1", "Event"]
  tab.click("Print")
  expect tab.is_visible("Is this what you meant?") and tab.is_visible("Knockout: {warning}")
}
