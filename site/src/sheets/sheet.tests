// Whether what's printed fits: which names are cut, and whether anything runs into the margins.
import test_tabs { BoundingBox, css }
import ../helpers { mixed_plan, open_with, plan_for }
import ../rules/blocks { Block }
import ../rules/classes { Join }
import ../rules/entrants { Entrant }
import ../rules/formats { Format }
import ../rules/plan { Plan }
import ../rules/sketches { tangled_blocks }

with test_tabs

// Each dog's name is a long row of Zs, and all else that the secretary types is one of Qs.
fn with_long_names(plan: Plan) -> Plan {
  long = "Q".repeat(50)
  Plan {
    ..plan,
    title: long,
    details: long + long,
    entrants: plan.entrants.map(it => Entrant { ..it, dog: "Z".repeat(50), handler: long }),
    blocks: plan.blocks.map(it => Block { ..it, name: long }),
  }
}

test "a block's long name is cut from a signpost before its race or its page is" {
  var plan = plan_for(:second_chance, 16)
  plan.blocks[1].name =
    "The very long name of a cup for those who went out early and want another go"
  tab = open_with(plan)
  sign = tab.texts(css(".race-1 .signpost"))[1]
  expect sign.starts_with("Loser → race 4, p. 2 (The") and sign.ends_with("…")
  expect tab.texts(css(".race-4 .who")).has("Loser of race 1, p. 1")
}

// Sixteen pools of twelve have 1,056 races.
test "a race number of four digits is printed whole" {
  set_time_limit(5m)
  var plan = Plan { ..plan_for(:one_cup, 192), has_lists: false }
  plan.blocks[0].kind = :pools(12)
  expect open_with(plan).texts(css(".race-number")).sorted()
    == List.filled_by(32, n => "{1057 + n}")
}

test "only what the secretary typed is ever cut: a dog's name in the middle, and the rest at the end" {
  set_time_limit(5m)
  var plan = Plan { ..plan_for(:two_cups, each(9, 20, 192)), language: :swedish }
  plan.blocks[0].kind = :pools(12)
  plan.has_lists = plan.entrants.size < 192
  if plan.has_lists { plan.blocks = tangled_blocks(plan.entrants.size) }
  cut = open_with(with_long_names(plan)).texts(css(".wall-sheet text", showing: "…"))
  expect cut.any(it => it.ends_with("Q…")) and cut.any(it => it.contains("Z…Z"))
  expect Set.of(cut.filter(it => not it.ends_with("Q…") and not it.contains("Z…Z"))).keys() == []
}

test "litter mates can be told apart wherever they're printed" {
  // In a knockout, the top seed is printed once more, for its bye.
  (format, endings) = each((Format.two_cups, (6, 6)), (Format.knockout, (4, 3)))
  var plan = plan_for(format, 24)
  plan.entrants[0].dog = "Lilla Skogsgläntans Midsommar Dröm"
  plan.entrants[11].dog = "Lilla Skogsgläntans Midsommar Dans"
  printed = open_with(plan).texts(css(".wall-sheet text", showing: "Lilla"))
  expect printed.any(it => it.contains("…"))
  expect printed.count(it => it.ends_with("Dröm")) == endings.0
  expect printed.count(it => it.ends_with("Dans")) == endings.1
  expect printed.all(it => it.ends_with("Dröm") or it.ends_with("Dans"))
}

fn is_inside(inner: BoundingBox, outer: BoundingBox) -> Bool {
  outer.x < inner.x < outer.x + outer.width - inner.width
    and outer.y < inner.y < outer.y + outer.height - inner.height
}

test "every box is on the paper, clear of the headings and the margins" {
  set_time_limit(3m)
  format = Format.all[each(0..Format.all.size)]
  var plan = plan_for(format, 5 + 3 * Int(format))
  plan.blocks[plan.blocks.size - 1].feeds[0].last = none
  tab = open_with(with_long_names(plan))
  (sheets, boxes) =
    (tab.bounding_boxes(css(".wall-sheet")), tab.bounding_boxes(css(".wall-sheet .box")))
  margins = tab.bounding_boxes(css(".heading > path, .event, .folio, .details"))
  expect not boxes.is_empty()
  for box in boxes {
    expect sheets.any(it => is_inside(box, it)) and not margins.any(it => it.overlaps(box))
  }
}

test "a class's name is the largest print in the margin, and is clear of the rest" {
  set_time_limit(2m)
  var plan = mixed_plan(:league, 4, [:s, none])
  plan.by_size.joins = Join.all.list()
  plan.language = :swedish
  tab = open_with(with_long_names(plan))
  expect tab.texts(css(".class-name")) == ["Klass XS–XL", "Utan storlek"]
  others = tab.bounding_boxes(css(".event, .folio, .heading"))
  for banner in tab.bounding_boxes(css(".class-name rect")) {
    expect not others.any(it => it.overlaps(banner))
  }

  tallest = tab.bounding_boxes(css(".event, .folio")).map(it => it.height).max() else 0.0
  expect tab.bounding_boxes(css(".class-name text")).all(it => it.height > tallest)
}
