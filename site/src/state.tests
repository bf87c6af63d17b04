// The plan that the browser has kept, which an older version of the page may have saved.
import test_tabs { css, open_tab }
import ./helpers { open_with, pairings, sheet_texts, the_sixteen }
import ./save_for_last { expect_woven_cups }

with test_tabs

test "the page says so if what was saved can't be read" {
  tab = open_tab("/")
  tab.store(:unsent, "plan", "[1, 2")
  expect tab.is_visible("The plan that was saved in this browser couldn't be read.")
}

const saved_before_sizes = `{"title":"","details":"","entrants":[{"id":0,"dog":"D1","handler":""},`
  + `{"id":1,"dog":"D2","handler":""},{"id":2,"dog":"D3","handler":""}],"blocks":[{"id":1,`
  + `"name":"Knockout","kind":{"knockout":true},"feeds":[{"source":"entrants","first":1}]},{"id":2,`
  + `"name":"Podium","kind":"podium","feeds":[{"source":{"block":1},"first":1,"last":3}]}],`
  + `"language":"english","paper":"a4","has_lists":true,"first_race":"10:00:00","minutes_per_race":3}`

test "a plan from before there were sizes opens with none, and with the same draw" {
  tab = open_tab("/")
  tab.store(:unsent, "plan", saved_before_sizes)
  expect pairings(tab) == ["D2 v D3", "D1 v Winner of race 1, p. 1"]
  expect tab.texts(css(".clock")) == ["10:00", "10:03"]
  expect tab.value("Size of D1") == "" and tab.count(css(".dog-size")) == 0
  tab.click("Event")
  expect not tab.is_checked("Race by size")
}

// The sixteen, as the page saved them before a block could be ticked.
fn saved_before_ticks() -> Text {
  dogs = List.filled_by(16, id => `{"id":` + "{id}" + `,"dog":"D` + "{id + 1}" + `","handler":""}`)
  `{"title":"","details":"","entrants":[`
    + dogs.join(",")
    + `],"blocks":[`
    + `{"id":1,"name":"Pools","kind":{"pools":4},"feeds":[{"source":"entrants","first":1}]},`
    + `{"id":2,"name":"Main cup","kind":{"knockout":true},`
    + `"feeds":[{"source":{"block":1},"first":1,"last":2}]},`
    + `{"id":3,"name":"Consolation cup","kind":{"knockout":false},`
    + `"feeds":[{"source":{"block":1},"first":3}]},`
    + `{"id":4,"name":"Podium","kind":"podium","feeds":[{"source":{"block":2},"first":1,"last":3}]}],`
    + `"language":"english","paper":"a4","has_lists":true,"first_race":"10:00:00","minutes_per_race":3,`
    + `"by_size":{"is_on":false,"joins":[],"is_largest_first":false,"minutes_to_change":5}}`
}

test "a plan from before there were ticks opens with none, and with the same sheets" {
  set_time_limit(2m)
  tab = open_with(the_sixteen())
  expected = sheet_texts(tab)
  tab.store(:unsent, "plan", saved_before_ticks())
  tab.reload()
  expect_woven_cups(tab)
  expect sheet_texts(tab) == expected
  tab.click("Blocks")
  for block in ["Pools", "Main cup", "Consolation cup"] {
    expect not tab.is_checked("Save for last: {block}")
  }
}
