import test_tabs { BrowserTab, css }
import ../helpers { open_with, plan_for }

with test_tabs

fn printed(tab: BrowserTab) -> List<Text> { tab.texts(css(".start-list .who")) }

test "a pasted list replaces the entrants, and the blocks resize to it" {
  tab = open_with(plan_for(:one_cup, 12))
  tab.click("Paste a list")
  expect tab.is_disabled("Replace the list")
  tab.paste("One dog to a line", "Förare\tHund\nÅsa\tRex\n\nBo\tMolly\nCia\tSigge\n")
  tab.click("The handler comes first")
  expect tab.is_visible("Found 3 dogs. The first is Rex, handled by Åsa.")
  tab.click("Replace the list")
  expect tab.texts(css(".names")) == ["Rex Åsa", "Molly Bo", "Sigge Cia"]
  expect tab.texts(css(".pool .who")) == ["Rex", "Molly", "Sigge"]
  expect tab.texts(css(".round")) == ["Final"]
  tab.click("Undo")
  expect printed(tab).size == 12
}

test "latecomers are seeded last, whether they're pasted or typed" {
  tab = open_with(plan_for(:one_cup, 3))
  tab.click("Remove D1")
  tab.click("Paste a list")
  tab.paste("One dog to a line", "Rex\nMolly")
  tab.click("Add to the list")
  tab.type("One more dog", "Sigge, Cia")
  tab.press("enter")
  tab.press("enter")
  expect printed(tab) == ["D2", "D3", "Rex", "Molly", "Sigge"]
  expect tab.texts(css(".tag")) == ["Pool A", "Pool B", "Pool B", "Pool A", "Pool A"]
}

test "a name can be corrected, and a canceled edit is forgotten" {
  tab = open_with(plan_for(:one_cup, 2))
  tab.click("Edit")
  tab.type("One dog to a line", "oops")
  tab.press("escape")
  tab.click("Discard")
  tab.click("Edit")
  expect tab.value("One dog to a line") == "D1\nD2"
  tab.type("One dog to a line", "D1\nDoris")
  tab.click("Use this list")
  expect printed(tab) == ["D1", "Doris"]
}

test "moving a dog to the top gives it the bye" {
  tab = open_with(plan_for(:knockout, 3))
  expect tab.texts(css(".bye .who")) == ["D1"]
  tab.drag(css(".names", text: "D3"), css(".names", text: "D1"))
  expect printed(tab) == ["D3", "D1", "D2"] and tab.texts(css(".bye .who")) == ["D3"]
}

test "a shuffle keeps every dog" {
  tab = open_with(plan_for(:knockout, 9))
  before = printed(tab)
  tab.click("Shuffle")
  expect printed(tab) != before and printed(tab).sorted() == before
}

test "too long a list is refused whole, and stays to be shortened" {
  tab = open_with(plan_for(:knockout, 2))
  tab.click("Paste a list")
  tab.paste("One dog to a line", "Rex\n".repeat(max_entrants - 1))
  tab.click("Add to the list")
  expect tab.is_visible("There's room for 256 dogs at most.")
  tab.click("Cancel")
  expect printed(tab) == ["D1", "D2"]
}

test "a list that's being typed is still there when a phone is turned" {
  tab = open_with(plan_for(:knockout, 2))
  tab.resize(390, 844)
  tab.click("Paste a list")
  tab.type("One dog to a line", "Rex\nMolly")
  tab.resize(844, 390)
  tab.click("Add to the list")
  expect printed(tab) == ["D1", "D2", "Rex", "Molly"]
}

test "a half-typed latecomer is still there after a look at the blocks" {
  tab = open_with(plan_for(:knockout, 2))
  tab.type("One more dog", "Rex, Å")
  tab.click("Blocks")
  tab.click("Entrants")
  expect tab.value("One more dog") == "Rex, Å"
}

test "Escape asks before it discards a typed list" {
  tab = open_with(plan_for(:knockout, 2))
  tab.click("Paste a list")
  tab.type("One dog to a line", "Rex")
  tab.press("escape")
  expect tab.is_visible("Discard what you typed?")
  tab.click("Keep editing")
  expect tab.value("One dog to a line") == "Rex"
  tab.press("escape")
  tab.click("Discard")
  expect not tab.is_visible("One dog to a line") and printed(tab) == ["D1", "D2"]
  tab.click("Edit")
  tab.press("escape")
  expect not tab.is_visible("One dog to a line") and not tab.is_visible("Discard what you typed?")
}

// Left to itself, a browser closes a dialog by force if Escape is pressed often enough.
test "changed text outlasts any number of Escapes, and only Escape with changed text asks" {
  set_time_limit(2m)
  (button, original) = each(("Paste a list", ""), ("Edit", "D1\nD2"))
  text = each(original, "", "D1\nD2 ")
  tab = open_with(plan_for(:knockout, 2))
  tab.click(button)
  tab.type("One dog to a line", "Rex")
  tab.type("One dog to a line", text)
  if text == original {
    tab.press("escape")
  } else {
    for press in 1..=6 {
      tab.press("escape")
      expect tab.is_visible("Discard what you typed?") == (press % 2 == 1)
    }

    expect tab.value("One dog to a line") == text and tab.is_focused("One dog to a line")
    tab.click("Cancel")
  }

  expect tab.count(css("dialog[open]")) == 0 and printed(tab) == ["D1", "D2"]
}

test "sizes are read from a pasted list and counted, and Edit shows and keeps them" {
  tab = open_with(plan_for(:one_cup, 0))
  tab.click("Paste a list")
  tab.paste(
    "One dog to a line",
    """
      Hund, Förare, Storlek
      Rex, Åsa, l
      Molly, Bo, Sheltie, Small
      Sigge,, XS
      Tindra, Cia, Kelpie
      Loke, M
      """,
  )
  expect tab.is_visible("Found 5 dogs. The first is Rex, handled by Åsa.")
  expect tab.is_visible("Sizes: 1 XS, 1 S, 1 L, 2 without a size.")
  tab.click("Use this list")
  expect tab.texts(css(".names")) == ["Rex Åsa", "Molly Bo", "Sigge", "Tindra Cia", "Loke M"]
  saved = tab.stored(:unsent, "plan")
  tab.click("Edit")
  expect tab.value("One dog to a line")
    == "Rex, Åsa, L\nMolly, Bo, S\nSigge, , XS\nTindra, Cia\nLoke, M"
  tab.click("Use this list")
  expect saved is not none and tab.stored(:unsent, "plan") == saved
  tab.click("Undo")
  expect tab.count(css(".names")) == 0
}

test "a size can be typed with a latecomer, set in the list, taken away and undone" {
  tab = open_with(plan_for(:knockout, 2))
  tab.type("One more dog", "Rex, Åsa, medium")
  tab.press("enter")
  tab.type("Size of D2", "XL")
  tab.type("Size of Rex, Åsa", "–")
  expect ["D1", "D2", "Rex, Åsa"].map(it => tab.value("Size of {it}")) == ["", "xl", ""]
  tab.click("Undo")
  tab.reload()
  expect ["D1", "D2", "Rex, Åsa"].map(it => tab.value("Size of {it}")) == ["", "xl", "m"]
}

test "the list keeps a long name's last word in sight" {
  var plan = plan_for(:league, 2)
  plan.entrants[0].dog = "Lilla Skogsgläntans Allra Finaste Midsommar Dröm"
  plan.entrants[0].handler = "Anna-Karin Margareta Lindqvist Sjöberg af Björkhaga"
  tab = open_with(plan)
  tab.resize(each(360, 1400), 800)
  (row, word) = (tab.bounding_boxes(css(".names"))[0], css(".last-word bdi", text: "Dröm"))
  box = tab.bounding_box(word)
  expect tab.overflows_horizontally(css(".start")) and not tab.overflows_horizontally(css("html"))
  expect row.x + 40.0 < box.x and box.x + box.width < row.x + row.width + 1.0
}

test "a press on a dog's size doesn't drag the dog" {
  tab = open_with(plan_for(:knockout, 3))
  tab.drag("Size of D3", css(".names", text: "D1"))
  expect printed(tab) == ["D1", "D2", "D3"]
}

test "if the handlers come first and one is missing, the dog's size isn't taken for its name" {
  tab = open_with(plan_for(:one_cup, 0))
  tab.click("Paste a list")
  tab.paste(
    "One dog to a line",
    "Åsa\tRex\tL\n\tSigge\tXS\n3\t\tMolly\tS\n4\tBo\tSmall\n\tCia\tLoke",
  )
  tab.click("The handler comes first")
  tab.click("Use this list")
  tab.click("Edit")
  expect tab.value("One dog to a line")
    == "Rex, Åsa, L\nSigge, , XS\nMolly, , S\nSmall, Bo\nLoke, Cia"
}
