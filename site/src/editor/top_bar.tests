import test_tabs { css }
import ../helpers { open_with, plan_for }

test "a doubtful plan is only printed after a second look" with test_tabs {
  tab = open_with(plan_for(:league, 3))
  tab.click("Print")
  expect tab.count(css("dialog")) == 0
  tab.type("One more dog", "d2")
  tab.click("Add")
  tab.click("Print")
  expect tab.has_text(css("dialog"), "“D2” is listed more than once.")
  tab.click("Print anyway")
  expect tab.count(css("dialog")) == 0
}
