import test_tabs { css, open_tab, wait }
import ./helpers { open_with, plan_for, the_six }
import ./rules/blocks { Block, Feed }

with test_tabs

test "the first visit shows an example's sheets" {
  tab = open_tab("/")
  expect tab.texts(css(".event"))[0] == "Vårduellen"
  expect tab.texts(css(".pool .title")) == ["Pool A", "Pool B", "Pool C", "Pool D"]
}

test "a printout has the sheets and nothing else" {
  tab = open_tab("/")
  expect tab.is_visible("Print") and tab.is_visible(css(".sidebar"))
  tab.set_printing(true)
  expect not tab.is_visible("Print") and not tab.is_visible(css(".sidebar"))

  // A4 is 1,122 by 793 pixels.
  sheets = tab.bounding_boxes(css(".wall-sheet"))
  expect sheets.size == 7
  expect sheets.all(it => it.x == 0.0 and 1110.0 < it.width < 1123.0 and it.height < 793.0)
}

test "the page fits a phone" {
  tab = open_tab("/")
  tab.resize(360, 740)
  expect not tab.overflows_horizontally(css("html")) and tab.count(css(".wall-sheet")) == 7
  (sidebar, board) = (tab.bounding_box(css(".sidebar")), tab.bounding_box(css(".board")))
  expect board.y > sidebar.y + sidebar.height - 1.0 and board.width == sidebar.width
}

test "whatever is open or half typed stays so, at any width of window" {
  set_time_limit(2m)
  (button, field) = each(
    ("Entrants", "One more dog"),
    ("Edit", "One dog to a line"),
    ("Blocks", "Name of block 1"),
    ("Event", "Minutes per race"),
    ("Find a race", "Dog, handler or round"),
  )
  tab = open_with(plan_for(:knockout, 3))
  tab.click(button)
  tab.type(field, "2")
  wait(1s)
  for width in [360, 1400] {
    tab.resize(width, 800)
    expect tab.value(field) == "2" and tab.is_focused(field)
  }
}

test "random use never breaks the page" {
  set_time_limit(3m)
  tab = open_with(plan_for(:two_cups, 6))
  tab.click(each("Entrants", "Blocks"))
  tab.run_random_steps(50)
}

test "random use never breaks a plan with ids from both ends of their range, as a file may have" {
  set_time_limit(3m)
  ids = [Int.max_value(), Int.min_value(), 1, -1, Int.max_value() - 1]
  var edited = plan_for(:two_cups, ids.size)
  for at, id in ids { edited.entrants[at].id = id }
  edited.blocks = edited.blocks.map(block => Block {
    ..block,
    id: ids[block.id - 1],
    feeds: block.feeds.map(feed => Feed {
      ..feed,
      source: if feed.source is :block(id) { :block(ids[id - 1]) } else { :entrants },
    }),
  })

  tab = open_with(edited)
  expect tab.texts(css(".step")) == ["1", "2", "3"]
  tab.click(each("Entrants", "Blocks"))
  tab.run_random_steps(50)
}

test "random use never breaks a day that's raced by size" {
  set_time_limit(3m)
  tab = open_with(the_six())
  tab.click(each("Entrants", "Blocks", "Event"))
  tab.run_random_steps(40)
}
