import test_tabs { css, open_tab }

with test_tabs

test "the first visit shows an example's sheets" {
  tab = open_tab("/")
  expect tab.texts(css(".event"))[0] == "Vårduellen"
  expect tab.texts(css(".pool .title")) == ["Pool A", "Pool B", "Pool C", "Pool D"]
}
