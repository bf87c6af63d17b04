import test_tabs { BoundingBox, css }
import time
import ../helpers { open_with, plan_for, sized_plan, start_list }
import ../rules/sizes { DogSize }

with test_tabs

test "the start list sends each dog to its first race" {
  var plan = plan_for(:knockout, 4)
  plan.blocks[0].feeds[0].last = 3
  tab = open_with(plan)
  (first, second) = ("→ race 1, p. 1 (Knockout)", "→ race 2, p. 1 (Knockout)")
  expect tab.texts(css(".start-list .signpost")) == [second, first, first, "Not in any race"]
}

test "the running order has every race, with its time and its sheet" {
  var plan = plan_for(:knockout, 3)
  plan.first_race = time.TimeOfDay.of(9, 58, 0)
  plan.minutes_per_race = 4
  tab = open_with(plan)
  expect tab.texts(css(".running-order .who")) == ["D2", "D3", "D1", "Winner of race 1, p. 1"]
  expect tab.texts(css(".fixture text"))
    == ["Semifinal", "p. 1 (Knockout)", "Final", "p. 1 (Knockout)"]
  expect tab.texts(css(".turn, .running-order .course")) == ["1", "R", "B", "2", "R", "B"]
  expect tab.texts(css(".clock")) == ["09:58", "10:02"]
}

test "long lists run on, and lose no row" {
  tab = open_with(plan_for(:knockout, 37))
  expect start_list(tab) == List.filled_by(37, n => "D{n + 1}")
  expect tab.count(css(".running-order")) == 2 and tab.count(css(".fixture")) == 37
}

test "both lists show the size of each dog that they name" {
  var plan = plan_for(:knockout, 3)
  plan.entrants[0].size = :xs
  plan.entrants[2].size = :l
  tab = open_with(plan)
  expect tab.texts(css(".start-list .dog-size, .start-list .who")) == ["XS", "D1", "D2", "L", "D3"]
  expect tab.texts(css(".running-order .dog-size, .running-order .who"))
    == ["D2", "L", "D3", "XS", "D1", "Winner of race 1, p. 1"]
}

test "both lists have a heading where each class begins, in Swedish too" {
  var plan = sized_plan(:knockout, [none, :l, :xs, none, :l])
  plan.set_language(:swedish)
  tab = open_with(plan)
  expect tab.texts(css(".start-list .class-heading, .start-number"))
    == ["Klass XS", "3", "Klass L", "2", "5", "Utan storlek", "1", "4"]

  // The bars aren't moved for a dog that has no race.
  expect tab.texts(css(".running-order .class-heading, .turn"))
    == ["Klass L", "1", "Utan storlek", "2"]
  expect tab.texts(css(".class-name")) == ["Klass L", "Utan storlek"]
}

// A knockout has as many races as dogs. With a heading, 16 rows leave one line of a column free,
// and 34 leave one line of a sheet.
test "a heading is right above its class's first row, wherever the columns break" {
  set_time_limit(3m)
  (small, large) = each((16, 20), (34, 4), (17, 17), (5, 4))
  tab = open_with(
    sized_plan(:knockout, List.filled(small, some(DogSize.s)) + List.filled(large, some(DogSize.l)))
  )
  for list in [".start-list", ".running-order"] {
    headings = tab.bounding_boxes(css("{list} .class-heading .box"))
    rows = tab.bounding_boxes(css("{list} .line"))
    expect headings.size == 2 and rows.size == small + large
    for at, first in [rows[0], rows[small]] {
      expect first.x == headings[at].x and (first.y - headings[at].y - first.height).abs() < 1.0
    }

    middles =
      (headings + rows).map(it => BoundingBox { ..it, y: it.y + 1.0, height: it.height - 2.0 })
    for at, box in middles { expect not middles[..at].any(it => it.overlaps(box)) }
  }
}
