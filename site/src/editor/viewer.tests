import json
import test_tabs { css, open_tab }
import ../helpers { plan_for }

with test_tabs

test "a sheet can be enlarged, and the pages turned as far as the last" {
  tab = open_tab("/")
  tab.click("Enlarge page 6")
  expect tab.texts(css("dialog .title")) == ["Start list"]
  tab.click("Next page")
  expect tab.texts(css("dialog .title")) == ["Running order"] and tab.is_disabled("Next page")
  tab.click("Previous page")
  expect tab.texts(css("dialog .folio")) == ["Page 6 of 7"]
  tab.press("escape")
  expect tab.count(css("dialog")) == 0
}

test "while a sheet is enlarged, it's the only one that's printed" {
  tab = open_tab("/")
  tab.click("Enlarge page 3")
  tab.set_printing(true)
  expect tab.texts(css(".folio")) == ["Page 3 of 7"]
}

test "the viewer closes if another tab takes its page away" {
  tab = open_tab("/")
  tab.click("Enlarge page 3")
  tab.store(:unsent, "plan", json.encode(plan_for(:league, 0)))
  expect tab.count(css("dialog")) == 0 and tab.is_visible("The wall is bare")
}
