import test_tabs { css }
import ../helpers { open_with, plan_for }

test "a cross table gives each meeting one number, and each dog its course" with test_tabs {
  tab = open_with(plan_for(:league, 3))
  expect tab.texts(css(".pool .summary")) == ["3 dogs · 3 races · Pools"]
  expect tab.texts(css(".pool .who")) == ["D1", "D2", "D3"]
  expect tab.texts(css(".pool .column-name"))[1..4] == ["D1", "D2", "D3"]
  expect tab.texts(css(".pool .course")) == ["3 R", "1 B", "3 B", "2 R", "1 R", "2 B"]
}

test "the standings say where each place goes" with test_tabs {
  tab = open_with(plan_for(:one_cup, 7))
  expect tab.texts(css(".pool .title")) == ["Pool A", "Pool B"]
  expect tab.texts(css(".pool .who")) == ["D1", "D4", "D5", "D2", "D3", "D6", "D7"]
  expect tab.texts(css(".standing > text")) == ["1st", "2nd", "3rd", "1st", "2nd", "3rd", "4th"]
  (first, second) = ("→ race 10, p. 2 (Knockout)", "→ race 11, p. 2 (Knockout)")
  out = "Finished for the day"
  expect tab.texts(css(".standing .signpost")) == [first, second, out, second, first, out, out]
}

test "a column has its rival's row number if a reference would be cut short" with test_tabs {
  (field, heading) = each((7, "Loser of race 1"), (11, "1"))
  var plan = plan_for(:second_chance, field)
  plan.blocks[1].kind = :pools(7)
  expect open_with(plan).texts(css(".pool .column-name"))[1] == heading
}
