import test_tabs { css }
import time
import ../helpers { open_with, plan_for }

with test_tabs

test "the start list sends each dog to its first race" {
  var plan = plan_for(:knockout, 4)
  plan.blocks[0].feeds[0].last = 3
  tab = open_with(plan)
  (first, second) = ("→ race 1, p. 1 (Knockout)", "→ race 2, p. 1 (Knockout)")
  expect tab.texts(css(".start-list .signpost")) == [second, first, first, "Not in any race"]
}

test "the running order has every race, with its time and its sheet" {
  var plan = plan_for(:knockout, 3)
  plan.first_race = time.TimeOfDay.of(9, 58, 0)
  plan.minutes_per_race = 4
  tab = open_with(plan)
  expect tab.texts(css(".running-order .who")) == ["D2", "D3", "D1", "Winner of race 1, p. 1"]
  expect tab.texts(css(".fixture text"))
    == ["Semifinal", "p. 1 (Knockout)", "Final", "p. 1 (Knockout)"]
  expect tab.texts(css(".turn, .running-order .course")) == ["1", "R", "B", "2", "R", "B"]
  expect tab.texts(css(".clock")) == ["09:58", "10:02"]
}

test "long lists run on, and lose no row" {
  tab = open_with(plan_for(:knockout, 37))
  expect tab.texts(css(".start-list .who")) == List.filled_by(37, n => "D{n + 1}")
  expect tab.count(css(".running-order")) == 2 and tab.count(css(".fixture")) == 37
}

test "both lists show the size of each dog that they name" {
  var plan = plan_for(:knockout, 3)
  plan.entrants[0].size = :xs
  plan.entrants[2].size = :l
  tab = open_with(plan)
  expect tab.texts(css(".start-list .dog-size, .start-list .who")) == ["XS", "D1", "D2", "L", "D3"]
  expect tab.texts(css(".running-order .dog-size, .running-order .who"))
    == ["D2", "L", "D3", "XS", "D1", "Winner of race 1, p. 1"]
}
