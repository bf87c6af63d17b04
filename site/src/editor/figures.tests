import test_tabs { css }
import ../helpers { open_with, plan_for, the_twenty }
import ../rules/formats { Format }

fn figures(format: Format, field: Size) -> List<Text> {
  tab = open_with(plan_for(format, field))
  shown = tab.texts(css(".figures dd"))
  tab.close()
  shown
}

test "the figures are the dogs, races, races per dog, length and sheets" with test_tabs {
  set_time_limit(2m)
  expect figures(:two_cups, 14) == ["14", "31", "3–6", "1 h 33 min", "7"]
  expect figures(:knockout, 20) == ["20", "20", "1–5", "1 h", "6"]
  expect figures(:league, 5) == ["5", "10", "4", "30 min", "2"]
  expect figures(:final_pool, 12) == ["12", "21", "3–5", "1 h 3 min", "5"]
  expect figures(:one_cup, 0) == ["0", "0", "0", "0 min", "0"]
}

test "the figures cover every class, and the changes of height" with test_tabs {
  expect open_with(the_twenty()).texts(css(".figures dd")) == ["20", "40", "3–6", "2 h 5 min", "10"]
}
