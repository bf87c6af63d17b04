import test_tabs { css }
import ../helpers { open_with, plan_for, start_list }

with test_tabs

test "latecomers are seeded last, whether they're pasted or typed" {
  tab = open_with(plan_for(:one_cup, 3))
  tab.click("Remove D1")
  tab.click("Paste a list")
  tab.paste("One dog to a line", "Rex\nMolly")
  tab.click("Add to the list")
  tab.type("One more dog", "Sigge, Cia")
  tab.press("enter")
  tab.press("enter")
  expect start_list(tab) == ["D2", "D3", "Rex", "Molly", "Sigge"]
  expect tab.texts(css(".tag")) == ["Pool A", "Pool B", "Pool B", "Pool A", "Pool A"]
}

test "moving a dog to the top gives it the bye" {
  tab = open_with(plan_for(:knockout, 3))
  expect tab.texts(css(".bye .who")) == ["D1"]
  tab.drag(css(".names", text: "D3"), css(".names", text: "D1"))
  expect start_list(tab) == ["D3", "D1", "D2"] and tab.texts(css(".bye .who")) == ["D3"]
}

test "a shuffle keeps every dog" {
  tab = open_with(plan_for(:knockout, 9))
  before = start_list(tab)
  tab.click("Shuffle")
  expect start_list(tab) != before and start_list(tab).sorted() == before
}

test "a half-typed latecomer is still there after a look at the blocks" {
  tab = open_with(plan_for(:knockout, 2))
  tab.type("One more dog", "Rex, Å")
  tab.click("Blocks")
  tab.click("Entrants")
  expect tab.value("One more dog") == "Rex, Å"
}

test "a size can be typed with a latecomer, set in the list, taken away and undone" {
  tab = open_with(plan_for(:knockout, 2))
  tab.type("One more dog", "Rex, Åsa, medium")
  tab.press("enter")
  tab.type("Size of D2", "XL")
  tab.type("Size of Rex, Åsa", "–")
  expect ["D1", "D2", "Rex, Åsa"].map(it => tab.value("Size of {it}")) == ["", "xl", ""]
  tab.click("Undo")
  tab.reload()
  expect ["D1", "D2", "Rex, Åsa"].map(it => tab.value("Size of {it}")) == ["", "xl", "m"]
}

test "the list keeps a long name's last word in sight" {
  var plan = plan_for(:league, 2)
  plan.entrants[0].dog = "Lilla Skogsgläntans Allra Finaste Midsommar Dröm"
  plan.entrants[0].handler = "Anna-Karin Margareta Lindqvist Sjöberg af Björkhaga"
  tab = open_with(plan)
  tab.resize(each(360, 1400), 800)
  (row, word) = (tab.bounding_boxes(css(".names"))[0], css(".last-word bdi", text: "Dröm"))
  box = tab.bounding_box(word)
  expect tab.overflows_horizontally(css(".start")) and not tab.overflows_horizontally(css("html"))
  expect row.x + 40.0 < box.x and box.x + box.width < row.x + row.width + 1.0
}

test "a press on a dog's size doesn't drag the dog" {
  tab = open_with(plan_for(:knockout, 3))
  tab.drag("Size of D3", css(".names", text: "D1"))
  expect start_list(tab) == ["D1", "D2", "D3"]
}
