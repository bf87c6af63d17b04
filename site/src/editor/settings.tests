import test_tabs { BrowserTab, css, open_tab }
import ../helpers { open_with, the_six }

with test_tabs

fn open_settings() -> BrowserTab {
  tab = open_tab("/")
  tab.click("Event")
  tab
}

test "the event's name is on every sheet, and is kept" {
  tab = open_settings()
  tab.type("Name of the event", "Höstduellen")
  tab.type("Club, place and date", "Umeå")
  tab.reload()
  expect tab.texts(css(".event")) == List.filled(7, "Höstduellen")
  expect tab.texts(css(".details")) == List.filled(7, "Umeå")
}

test "the sheets can be in Swedish" {
  tab = open_settings()
  tab.type("Language", "Svenska")
  expect tab.texts(css(".title"))[3..]
    == ["Grupp D", "A-slutspel", "B-slutspel", "Prispall", "Startlista", "Körschema"]
  expect tab.texts(css(".folio"))[0] == "Sida 1 av 7"
  expect tab.texts(css(".race-19 .who"))[0] == "1:a i grupp A, s. 1"
}

test "the times follow the settings, and a pace that makes no sense is turned down" {
  tab = open_settings()
  tab.type("First race at", "09:30")
  tab.type("Minutes per race", "2")
  tab.press("enter")
  expect tab.texts(css(".clock"))[30] == "10:30"
  tab.type("Minutes per race", "0")
  tab.press("enter")
  expect tab.texts(css(".clock"))[30] == "10:30"
  tab.type("First race at", "")
  tab.press("enter")
  expect tab.count(css(".clock")) == 0
  tab.click("Add a start list and a running order")
  expect tab.texts(css(".folio")).last() == "Page 5 of 5"
}

test "a burst of typing is undone in one step, and redone" {
  tab = open_settings()
  expect tab.is_disabled("Undo")
  for name in ["H", "Hö", "Höst"] { tab.type("Name of the event", name) }
  tab.click("Undo")
  expect tab.value("Name of the event") == "Vårduellen" and tab.is_disabled("Undo")
  tab.press("ctrl+shift+z")
  expect tab.texts(css(".event"))[0] == "Höst" and tab.is_disabled("Redo")
}

test "two tabs share the plan, and Undo in one can't erase the other's work" {
  set_time_limit(2m)
  tab = open_settings()
  other = open_settings()
  tab.type("Name of the event", "Mine")
  other.type("Club, place and date", "Theirs")
  expect other.texts(css(".event"))[0] == "Mine" and tab.texts(css(".details"))[0] == "Theirs"
  expect tab.is_disabled("Undo")
}

test "on A3, which is 1,587 by 1,122 pixels, the sheets fill the paper" {
  tab = open_settings()
  tab.type("Paper", "A3")
  tab.resize(1587, 1122)
  tab.set_printing(true)
  sheet = tab.bounding_boxes(css(".wall-sheet"))[0]
  expect sheet.width > 1570.0 and sheet.height < 1122.0
}

test "sizes can be joined and parted, and each setting for classes can be undone" {
  set_time_limit(2m)
  var plan = the_six()
  plan.by_size.is_on = false
  tab = open_with(plan)
  tab.click("Event")
  expect not tab.is_visible("Join XS and S")
  tab.click("Race by size")
  expect tab.value("Minutes to change heights") == "5"
  for step in ["Join S and M", "Join XS and S", "Run the largest first"] { tab.click(step) }
  expect tab.is_visible("The classes, in order: L (2 dogs), XS–M (3 dogs), No size (1 dog).")
  tab.click("Join S and M")
  for names in [["L", "XS–S"], ["L", "XS–M"], ["XS–M", "L"], ["S–M", "L"], ["S", "L"]] {
    expect tab.texts(css(".running-order .class-heading")) == names.map(it => "Class {it}")
    tab.click("Undo")
  }

  expect not tab.is_checked("Race by size") and tab.count(css(".class-heading, .class-name")) == 0
}

test "a change of heights takes from 0 to 60 minutes" {
  tab = open_with(the_six())
  tab.click("Event")
  for (typed, second_race) in [("60", "11:03"), ("61", "11:03"), ("0", "10:03"), ("-1", "10:03")] {
    tab.type("Minutes to change heights", typed)
    tab.press("enter")
    expect tab.texts(css(".clock")) == ["10:00", second_race]
  }

  tab.click("Undo")
  expect tab.texts(css(".clock")) == ["10:00", "11:03"]
}
