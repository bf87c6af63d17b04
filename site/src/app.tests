import test_tabs { css, open_tab, wait }
import ./helpers { on_page, open_with, pairings, plan_for, the_six }
import ./rules/blocks { Block, Feed }

with test_tabs

test "the first visit shows an example's sheets" {
  tab = open_tab("/")
  expect tab.texts(css(".event"))[0] == "Vårduellen"
  expect tab.texts(css(".pool .title")) == ["Pool A", "Pool B", "Pool C", "Pool D"]
}

test "the example in README.md gives the sheets that it describes" {
  tab = open_tab("/")
  for step in ["Start your own", "Paste a list"] { tab.click(step) }
  tab.paste(
    "One dog to a line",
    "Zorro, Anna\nTindra, Erik\nSigge, Sara\nRonja, Johan\nLoke, Elin\nVilda, Oskar",
  )
  for step in ["Use this list", "Event"] { tab.click(step) }
  tab.type("Name of the event", "Höstduellen")
  tab.type("First race at", "10:00")
  tab.click("Print")
  expect tab.count(css("dialog")) == 0 and tab.texts(css(".event")) == List.filled(4, "Höstduellen")

  expect on_page(tab, 1, ":is(.title, .who)")
    == ["Pool A", "Zorro", "Ronja", "Loke", "Pool B", "Tindra", "Sigge", "Vilda"]
  signs = on_page(tab, 1, ".signpost")
  expect signs[0] == "→ race 7, p. 2 (Knockout)" and signs[2] == "Finished for the day"
  expect on_page(tab, 2, ".race-7 :is(.who, .signpost)")
    == ["1st in pool A, p. 1", "2nd in pool B, p. 1", "Winner → race 10", "Loser → race 9"]
  expect on_page(tab, 3, ":is(.step, .who)")[..2] == ["1", "Winner of race 10, p. 2"]
  expect on_page(tab, 4, ".title") == ["Start list", "Running order"]
  clocks = on_page(tab, 4, ".clock")
  expect pairings(tab)[0] == "Loke v Zorro" and clocks[0] == "10:00" and clocks[9..] == ["10:27"]
}

test "a printout has the sheets and nothing else" {
  tab = open_tab("/")
  expect tab.is_visible("Print") and tab.is_visible(css(".sidebar"))
  tab.set_printing(true)
  expect not tab.is_visible("Print") and not tab.is_visible(css(".sidebar"))

  // A4 is 1,122 by 793 pixels.
  sheets = tab.bounding_boxes(css(".wall-sheet"))
  expect sheets.size == 7
  expect sheets.all(it => it.x == 0.0 and 1110.0 < it.width < 1123.0 and it.height < 793.0)
}

test "the page fits a phone" {
  tab = open_tab("/")
  tab.resize(360, 740)
  expect not tab.overflows_horizontally(css("html")) and tab.count(css(".wall-sheet")) == 7
  (sidebar, board) = (tab.bounding_box(css(".sidebar")), tab.bounding_box(css(".board")))
  expect board.y > sidebar.y + sidebar.height - 1.0 and board.width == sidebar.width
}

test "whatever is open or half typed stays so, at any width of window" {
  set_time_limit(2m)
  (button, field) = each(
    ("Entrants", "One more dog"),
    ("Edit", "One dog to a line"),
    ("Blocks", "Name of block 1"),
    ("Event", "Minutes per race"),
    ("Find a race", "Dog, handler or round"),
  )
  tab = open_with(plan_for(:knockout, 3))
  tab.click(button)
  tab.type(field, "2")
  wait(1s)
  for width in [360, 1400] {
    tab.resize(width, 800)
    expect tab.value(field) == "2" and tab.is_focused(field)
  }
}

test "random use never breaks the page" {
  set_time_limit(3m)
  tab = open_with(plan_for(:two_cups, 6))
  tab.click(each("Entrants", "Blocks"))
  tab.run_random_steps(50)
}

test "random use never breaks a plan with ids from both ends of their range, as a file may have" {
  set_time_limit(3m)
  ids = [Int.max_value(), Int.min_value(), 1, -1, Int.max_value() - 1]
  var edited = plan_for(:two_cups, ids.size)
  for at, id in ids { edited.entrants[at].id = id }
  edited.blocks = edited.blocks.map(block => Block {
    ..block,
    id: ids[block.id - 1],
    feeds: block.feeds.map(feed => Feed {
      ..feed,
      source: if feed.source is :block(id) { :block(ids[id - 1]) } else { :entrants },
    }),
  })

  tab = open_with(edited)
  expect tab.texts(css(".step")) == ["1", "2", "3"]
  tab.click(each("Entrants", "Blocks"))
  tab.run_random_steps(50)
}

test "random use never breaks a day that's raced by size" {
  set_time_limit(3m)
  tab = open_with(the_six())
  tab.click(each("Entrants", "Blocks", "Event"))
  tab.run_random_steps(40)
}
