import test_tabs { BrowserTab, TestFile, css, open_tab, role }
import time
import ../helpers { open_with, plan_for, sheet_texts, start_list, the_six, the_sixteen }

with test_tabs

fn open_file(tab: BrowserTab, contents: [u8]) {
  tab.click("File")
  tab.add_file("day.json", "application/json", contents)
  tab.type("Open a saved plan", "day.json")
}

// Saves the plan and starts a new event. It returns the file.
fn save_and_clear(tab: BrowserTab) -> TestFile {
  for step in ["File", "Save to a file", "File", "New event"] { tab.click(step) }
  expect tab.is_visible("The wall is bare")
  [saved] = tab.downloads() else panic("there isn't just one download")
  saved
}

test "a plan that's saved to a file comes back after a new event" {
  tab = open_with(Plan { ..plan_for(:league, 3), title: "Höst" })
  saved = save_and_clear(tab)
  expect saved.name == "Höst.json"
  open_file(tab, saved.body)
  expect tab.texts(css(".pool .who")) == ["D1", "D2", "D3"]
    and tab.texts(css(".event"))[0] == "Höst"
}

test "sizes and classes are kept over a reload, and in a file" {
  set_time_limit(2m)
  tab = open_with(the_six())
  tab.click("Event")
  tab.click("Join XS and S")
  sheets = sheet_texts(tab)
  expect sheets.has("Class XS–S")
  tab.reload()
  expect sheet_texts(tab) == sheets

  saved = save_and_clear(tab)
  tab.click("Event")
  expect not tab.is_checked("Race by size")
  open_file(tab, saved.body)
  expect sheet_texts(tab) == sheets
}

test "a tick can be undone, and is kept over a reload and in a file" {
  set_time_limit(3m)
  tab = open_with(the_sixteen())
  before = sheet_texts(tab)
  for step in ["Blocks", "Save for last: Main cup"] { tab.click(step) }
  after = sheet_texts(tab)
  expect after != before
  tab.click("Undo")
  expect sheet_texts(tab) == before and not tab.is_checked("Save for last: Main cup")
  tab.click("Redo")
  tab.reload()
  expect sheet_texts(tab) == after

  open_file(tab, save_and_clear(tab).body)
  tab.click("Blocks")
  expect sheet_texts(tab) == after and tab.is_checked("Save for last: Main cup")
}

test "opening a file that isn't a plan changes nothing" {
  tab = open_with(plan_for(:league, 3))
  open_file(tab, `{"name": "package"}`)
  expect tab.is_visible("day.json isn't a plan that was saved from this page.")
  expect tab.count(css(".pool .who")) == 3 and tab.is_disabled("Undo")
}

test "the example offers a fresh start, which can be undone" {
  tab = open_tab("/")
  tab.click("Start your own")
  expect tab.is_disabled("Print") and not tab.is_visible("Start your own")
  tab.click("Undo")
  expect tab.count(css(".wall-sheet")) == 7
}

test "a dog can be added to a plan in which one has the largest id" {
  var edited = plan_for(:league, 4)
  edited.entrants[2].id = 9223372036854775807
  tab = open_with(plan_for(:league, 3))
  open_file(tab, json.encode(edited))
  tab.type("One more dog", "Rex")
  tab.press("enter")
  expect start_list(tab) == ["D1", "D2", "D3", "D4", "Rex"]
}

test "a podium can be added to a plan in which a block has the largest id, or the smallest" {
  id = each(9223372036854775807, Int.min_value())
  tab = open_with(plan_for(:league, 3))
  edited = json.encode(plan_for(:knockout, 4))
    .replace(`"id":1,"name"`, `"id":` + "{id}" + `,"name"`)
    .replace(`"block":1`, `"block":` + "{id}")
  open_file(tab, edited)
  tab.click("Blocks")
  tab.click("Add a block")
  tab.click(role(:menuitem, "Podium"))
  expect tab.texts(css(".title"))[..3] == ["Knockout", "Podium", "Podium 2"]
  expect tab.value("Source of Podium 2, feed 1") == "{id}"
  tab.type("Source of Podium 2, feed 1", "Entrants")
  tab.type("Source of Podium 2, feed 1", "Knockout")
  tab.reload()
  expect tab.texts(css(".step")) == ["1", "2", "3", "4"]
}

test "a new event keeps only the language and the paper" {
  tab = open_with(Plan {
    ..plan_for(:league, 3),
    title: "Höst",
    language: :swedish,
    paper: :a3,
    has_lists: false,
    first_race: time.TimeOfDay.of(9, 0, 0),
    minutes_per_race: 5,
  })

  for step in ["File", "New event"] { tab.click(step) }
  expect tab.count(css(".names")) == 0
  tab.click("Event")
  fields = ["Language", "Paper", "Name of the event", "First race at", "Minutes per race"]
  expect fields.map(it => tab.value(it)) == ["swedish", "a3", "", "", "3"]
  expect tab.is_checked("Add a start list and a running order")
  tab.click("Blocks")
  expect tab.count(css(".block")) == 3
  expect [1, 2, 3].map(it => tab.value("Name of block {it}"))
    == ["Gruppspel", "Slutspel", "Prispall"]
  for step in ["File", "Save to a file"] { tab.click(step) }
  expect tab.downloads().map(it => it.name) == ["wall sheets.json"]
}

fn dogs_races_and_sheets(tab: BrowserTab) -> List<Text> {
  figures = tab.texts(css(".figures dd"))
  [figures[0], figures[1], figures[4]]
}

test "the example can be shown in place of a day, which Ctrl+Z brings back" {
  notice = "This day is an example. Change it, and the sheets follow."
  tab = open_with(plan_for(:knockout, 4))
  for step in ["File", "Show the example"] { tab.click(step) }
  expect dogs_races_and_sheets(tab) == ["14", "31", "7"] and tab.is_visible(notice)
  tab.press("ctrl+z")
  expect dogs_races_and_sheets(tab) == ["4", "4", "3"] and not tab.is_visible(notice)
}
