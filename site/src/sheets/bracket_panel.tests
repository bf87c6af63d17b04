import test_tabs { BoundingBox, BrowserTab, css }
import ../helpers { block, open_with, plan_for }
import ../rules/formats { Format }
import ../rules/plan { Plan }
import ../rules/words { Language }

with test_tabs

test "six dogs: the top two have byes, and every race says where its dogs go" {
  tab = open_with(plan_for(:knockout, 6))
  expect tab.texts(css(".bracket .summary")) == ["6 dogs · 6 races · 2 byes"]
  expect tab.texts(css(".round")) == ["Quarterfinal", "Semifinal", "Final", "Third place"]
  expect tab.texts(css(".bye text")) == ["D1", "#1", "Bye → race 3", "D2", "#2", "Bye → race 4"]
  expect tab.texts(css(".race-1 .course, .race-1 .who")) == ["R", "D4", "B", "D5"]
  expect tab.texts(css(".race-number")) == ["1", "2", "3", "4", "6", "5"]
  expect tab.texts(css(".race .who")).chunks(2).list().map(it => it.join(" v ")) == [
    "D4 v D5",
    "D3 v D6",
    "D1 v Winner of race 1",
    "D2 v Winner of race 2",
    "Winner of race 3 v Winner of race 4",
    "Loser of race 3 v Loser of race 4",
  ]
  expect tab.texts(css(".race-2 .signpost")) == ["Winner → race 4", "Loser: shared 5th place"]
  expect tab.texts(css(".race-3 .signpost")) == ["Winner → race 6", "Loser → race 5"]
  expect tab.texts(css(".race-5 .signpost"))
    == ["Winner → 3rd place, p. 2 (Podium)", "Loser: 4th place"]
}

test "twenty dogs take three sheets, which refer to each other" {
  tab = open_with(plan_for(:knockout, 20))
  expect tab.texts(css(".bracket .summary")) == ["part 1 of 2", "part 2 of 2", "last rounds"].map(
    it => "20 dogs · 20 races · 12 byes · {it}"
  )
  expect tab.texts(css(".bye .who")).sorted() == List.filled_by(12, n => "D{n + 1}").sorted()
  expect tab.texts(css(".race-17 .signpost")) == ["Winner → race 20, p. 3", "Loser → race 19, p. 3"]
  expect tab.texts(css(".race-20 .who")) == ["Winner of race 17, p. 1", "Winner of race 18, p. 2"]
}

test "no card overlaps another, and each line ends at the race that the signpost names" {
  tab = open_with(plan_for(:knockout, each(4, 6, 16)))
  cards = tab.bounding_boxes(css(".race, .bye"))
  for at, card in cards { expect not cards[..at].any(other => other.overlaps(card)) }

  lines = tab.bounding_boxes(css(".connector"))
  signs = tab.texts(css(".connector + g .signpost")).filter(it => not it.starts_with("Loser"))
  expect lines.size == signs.size and lines.size >= 2
  for at, line in lines {
    next = tab.bounding_box(css(".race-{signs[at].cut_last(' ').1 else ""} > rect"))
    middle = next.y + next.height / 2.0
    expect (line.x + line.width - next.x).abs() < 2.0
    expect min((line.y - middle).abs(), (line.y + line.height - middle).abs()) < 2.0
  }
}

// The browser measures in pixels.
const millimeter = 96.0 / 25.4

// Whether a box has 6 by 25 mm inside its lines that no print touches.
fn has_writing_space(box: BoundingBox, print: [BoundingBox]) -> Bool {
  (line, width, height) = (0.125 * millimeter, 25.0 * millimeter, 6.0 * millimeter)
  inside = print.filter(it => it.overlaps(box))
  lefts = [box.x + line] + inside.map(it => max(box.x + line, it.x + it.width + 0.01))
  tops = [box.y + line] + inside.map(it => max(box.y + line, it.y + it.height + 0.01))
  lefts.any(x => tops.any(y => {
    x + width <= box.x + box.width - line
      and y + height <= box.y + box.height - line
      and not inside.any(it => it.overlaps(BoundingBox { x, y, width, height }))
  }))
}

// Measures the brackets as they're printed on A4, and returns how many names they need written in.
fn check_writing_spaces(tab: BrowserTab) -> Int {
  tab.set_printing(true)
  boxes = tab.bounding_boxes(css(".race > g > .box:first-child, .bye .box"))
  captions = tab.bounding_boxes(css(".bracket .who.soft"))
  print = tab.bounding_boxes(css(".bracket text, .bracket .course"))
  for caption in captions {
    [box] = boxes.filter(it => it.overlaps(caption)) else panic("a caption strays from its box")
    expect has_writing_space(box, print)
  }

  // No caption or signpost is cut or covered, or shrunk to a line of under 2.3 mm.
  signposts = tab.bounding_boxes(css(".bracket .signpost"))
  expect tab.count(css(".bracket .who.soft, .bracket .signpost", showing: "…")) == 0
  expect not signposts.any(sign => boxes.any(it => it.overlaps(sign)))
  expect (captions + signposts).all(it => it.height >= 2.3 * millimeter)
  captions.size
}

test "two cups of twelve have a sheet each, with room for a name in every lane and bye" {
  set_time_limit(2m)
  tab = open_with(plan_for(:two_cups, 24))
  expect tab.texts(css(".bracket .title")) == ["Main cup", "Consolation cup"]
  expect check_writing_spaces(tab) == 2 * (12 + 11) + 2 * 4
}

test "a bracket of any size has room for every name, even if it shares its sheet or is split" {
  set_time_limit(3m)
  (format, field) = each(
    (Format.two_cups, 5),
    (Format.two_cups, 9),
    (Format.second_chance, 8),
    (Format.second_chance, 20),
    (Format.two_cups, 32),
    (Format.one_cup, 36),
  )
  language = if field % 2 == 0 { Language.swedish } else { Language.english }
  plan = Plan { ..plan_for(format, field), blocks: format.blocks(language), language }
  expect check_writing_spaces(open_with(plan)) > 0
}

test "three cups of four that fill a sheet have room for every name, though their lanes are the lowest" {
  var plan = plan_for(:one_cup, 16)
  cups = [1, 2, 3].map(
    n => block(n + 1, :knockout(false), :block(1), first: n, last: n, name: "Cup {n}")
  )
  plan.blocks = plan.blocks[..1] + cups

  tab = open_with(plan)
  expect tab.count(css(".pinned:nth-child(3) .bracket")) == 3 and check_writing_spaces(tab) == 18
}
