import json
import test_tabs { BrowserTab, css }
import ../helpers { open_with, plan_for, start_list }
import ../rules/entrants { max_entrants }
import ../rules/plan { Plan }

with test_tabs

fn pasted(list: Str) -> BrowserTab {
  tab = open_with(plan_for(:knockout, 0))
  tab.click("Paste a list")
  tab.paste("One dog to a line", list)
  tab
}

// Each dog as "name|handler|size".
fn listed(tab: BrowserTab) -> List<Text> {
  (dogs, handlers) = (tab.texts(css(".names .dog")), tab.texts(css(".names .handler")))
  List.filled_by(dogs.size, at => {
    label = if handlers[at].is_empty() { dogs[at] } else { "{dogs[at]}, {handlers[at]}" }
    "{dogs[at]}|{handlers[at]}|{tab.value("Size of {label}")}"
  })
}

// Pasting a list

test "a pasted list replaces the entrants, and the blocks resize to it" {
  tab = open_with(plan_for(:one_cup, 12))
  tab.click("Paste a list")
  expect tab.is_disabled("Replace the list")
  tab.paste("One dog to a line", "Förare\tHund\nÅsa\tRex\n\nBo\tMolly\nCia\tSigge\n")
  tab.click("The handler comes first")
  expect tab.is_visible("Found 3 dogs. The first is Rex, handled by Åsa.")
  tab.click("Replace the list")
  expect tab.texts(css(".names")) == ["Rex Åsa", "Molly Bo", "Sigge Cia"]
  expect tab.texts(css(".pool .who")) == ["Rex", "Molly", "Sigge"]
  expect tab.texts(css(".round")) == ["Final"]
  tab.click("Undo")
  expect start_list(tab).size == 12
}

test "too long a list is refused whole, and stays to be shortened" {
  tab = open_with(plan_for(:knockout, 2))
  tab.click("Paste a list")
  tab.paste("One dog to a line", "Rex\n".repeat(max_entrants - 1))
  tab.click("Add to the list")
  expect tab.is_visible("There's room for 256 dogs at most.")
  tab.click("Cancel")
  expect start_list(tab) == ["D1", "D2"]
}

test "sizes are read from a pasted list and counted, and Edit shows and keeps them" {
  tab = open_with(plan_for(:one_cup, 0))
  tab.click("Paste a list")
  tab.paste(
    "One dog to a line",
    """
      Hund, Förare, Storlek
      Rex, Åsa, l
      Molly, Bo, Sheltie, Small
      Sigge,, XS
      Tindra, Cia, Kelpie
      Loke, M
      """,
  )
  expect tab.is_visible("Found 5 dogs. The first is Rex, handled by Åsa.")
  expect tab.is_visible("Sizes: 1 XS, 1 S, 1 L, 2 without a size.")
  tab.click("Use this list")
  expect tab.texts(css(".names")) == ["Rex Åsa", "Molly Bo", "Sigge", "Tindra Cia", "Loke M"]
  saved = tab.stored(:unsent, "plan")
  tab.click("Edit")
  expect tab.value("One dog to a line")
    == "Rex, Åsa, L\nMolly, Bo, S\nSigge, , XS\nTindra, Cia\nLoke, M"
  tab.click("Use this list")
  expect saved is not none and tab.stored(:unsent, "plan") == saved
  tab.click("Undo")
  expect tab.count(css(".names")) == 0
}

test "if the handlers come first and one is missing, the dog's size isn't taken for its name" {
  tab = open_with(plan_for(:one_cup, 0))
  tab.click("Paste a list")
  tab.paste(
    "One dog to a line",
    "Åsa\tRex\tL\n\tSigge\tXS\n3\t\tMolly\tS\n4\tBo\tSmall\n\tCia\tLoke",
  )
  tab.click("The handler comes first")
  tab.click("Use this list")
  tab.click("Edit")
  expect tab.value("One dog to a line")
    == "Rex, Åsa, L\nSigge, , XS\nMolly, , S\nSmall, Bo\nLoke, Cia"
}

test "a note with a line break in it enters no dog" {
  tab = pasted("Zorro\tAnna\tL\t\"Allergic.\nComes at 11\"\nRex\tBo\tS")
  tab.click("Use this list")
  expect listed(tab) == ["Zorro|Anna|l", "Rex|Bo|s"]
}

test "a stray separator, numbering or a note doesn't hide that Anna has both dogs" {
  (line, size) = each(
    ("Tindra, Anna, S\t", "s"),
    ("\tTindra, Anna, S", "s"),
    ("Tindra, Anna, S;", "s"),
    ("2.\tTindra, Anna, S", "s"),
    ("•\tTindra, Anna, S", "s"),
    ("- Tindra, Anna, S", "s"),
    ("Tindra, Anna, S, kommer sent; ring först", "s"),
    ("Tindra - Anna - S - kommer sent, ca 11", "s"),
    ("Tindra, Anna\t", ""),
  )
  tab = pasted("Zorro, Anna, L\n{line}")
  tab.click("Use this list")
  expect listed(tab) == ["Zorro|Anna|l", "Tindra|Anna|{size}"]
  expect tab.texts(css(".note")) == ["Anna has both dogs in race 1. Move one, or find a stand-in."]
}

test "a row of ordinary headings doesn't take the top seed's bye" {
  heading = each(
    "Nr.\tHund\tFörare",
    "Hund\tÄgare",
    "Namn\tFörare",
    "HUNDENS NAMN\tRas",
    "Dog name\tHandler",
  )
  tab = pasted("{heading}\n1\tZorro\tAnna\n2\tTindra\tErik\n3\tRex\tBo")
  tab.click("Use this list")
  expect listed(tab) == ["Zorro|Anna|", "Tindra|Erik|", "Rex|Bo|"]
  expect tab.texts(css(".bye .who")) == ["Zorro"]
}

test "a row with no dog is left out, and the dialog says so" {
  tab = pasted(
    each("1\tZorro\tAnna\tL\n2\t\tBo\tS\n3\tRex\tCia\tM", "Zorro\tAnna\tL\n\tBo\tS\nRex\tCia\tM")
  )
  expect tab.is_visible("Found 2 dogs. The first is Zorro, handled by Anna.")
  expect tab.is_visible("Left out 1 row with no dog.")
  tab.click("Use this list")
  expect listed(tab) == ["Zorro|Anna|l", "Rex|Cia|m"]
}

test "rows with no dog are counted even if there are no others, and are dogs if the handlers come first" {
  tab = pasted("\tSigge\tXS\n\tMolly\tS")
  expect tab.is_visible("Left out 2 rows with no dog.") and tab.is_disabled("Use this list")
  tab.click("The handler comes first")
  expect not tab.has_text(css("dialog"), "Left out")
  tab.click("Use this list")
  expect listed(tab) == ["Sigge||xs", "Molly||s"]
}

// Editing the list

test "a name can be corrected, and a canceled edit is forgotten" {
  tab = open_with(plan_for(:one_cup, 2))
  tab.click("Edit")
  tab.type("One dog to a line", "oops")
  tab.press("escape")
  tab.click("Discard")
  tab.click("Edit")
  expect tab.value("One dog to a line") == "D1\nD2"
  tab.type("One dog to a line", "D1\nDoris")
  tab.click("Use this list")
  expect start_list(tab) == ["D1", "Doris"]
}

test "Edit adds a number, a tab or quotes only where a name would be misread" {
  lines = [
    ("1. Namn, Anna", "1. Namn, Anna"),
    ("2. 007, Erik, S", "2. 007, Erik, S"),
    (`"Rex, the Great", Åsa`, "Rex, the Great\tÅsa"),
    (`"- Molly"`, `"- Molly"`),
    (`"""Sigge""", Bo`, `"""Sigge""", "Bo"`),
    ("Loke,, XS", "Loke, , XS"),
  ]
  tab = pasted(lines.map(it => it.0).join("\n"))
  tab.click("Use this list")
  tab.click("Edit")
  expect tab.value("One dog to a line") == lines.map(it => it.1).join("\n")
}

fn with_names(names: [Text]) -> Plan {
  var plan = plan_for(:knockout, names.size)
  for at, name in names {
    plan.entrants[at].dog = name
    plan.entrants[at].handler = names[(at + 1) % names.size]
  }

  plan
}

fn saved_dogs(tab: BrowserTab) -> List<Entrant> {
  json.decode<Plan>(tab.stored(:unsent, "plan") else panic("nothing is saved")).entrants
}

test "an edit of the list leaves the other dogs as they were saved" {
  plan = with_names([`"Rex"`, "- Molly", "Namn", "Sigge, Jr;"])
  tab = open_with(plan)
  tab.click("Edit")
  tab.type("One dog to a line", tab.value("One dog to a line") + "\nLoke")
  tab.click("Use this list")
  expect saved_dogs(tab) == plan.entrants + [Entrant { id: 4, dog: "Loke" }]
}

test "a list that's used unchanged stays the same, whatever its names hold" {
  plan = with_names(["Namn", `"Rex"`, "- Molly", "", " Two\nlines ", "Tab\tby\r"])
  tab = open_with(plan)
  tab.click("Edit")
  tab.click("Use this list")
  expect not tab.is_visible("One dog to a line") and saved_dogs(tab) == plan.entrants
}

// Keeping what's typed

test "a list that's being typed is still there when a phone is turned" {
  tab = open_with(plan_for(:knockout, 2))
  tab.resize(390, 844)
  tab.click("Paste a list")
  tab.type("One dog to a line", "Rex\nMolly")
  tab.resize(844, 390)
  tab.click("Add to the list")
  expect start_list(tab) == ["D1", "D2", "Rex", "Molly"]
}

test "Escape asks before it discards a typed list" {
  tab = open_with(plan_for(:knockout, 2))
  tab.click("Paste a list")
  tab.type("One dog to a line", "Rex")
  tab.press("escape")
  expect tab.is_visible("Discard what you typed?")
  tab.click("Keep editing")
  expect tab.value("One dog to a line") == "Rex"
  tab.press("escape")
  tab.click("Discard")
  expect not tab.is_visible("One dog to a line") and start_list(tab) == ["D1", "D2"]
  tab.click("Edit")
  tab.press("escape")
  expect not tab.is_visible("One dog to a line") and not tab.is_visible("Discard what you typed?")
}

// Left to itself, a browser closes a dialog by force if Escape is pressed often enough.
test "changed text outlasts any number of Escapes, and only Escape with changed text asks" {
  set_time_limit(2m)
  (button, original) = each(("Paste a list", ""), ("Edit", "D1\nD2"))
  text = each(original, "", "D1\nD2 ")
  tab = open_with(plan_for(:knockout, 2))
  tab.click(button)
  tab.type("One dog to a line", "Rex")
  tab.type("One dog to a line", text)
  if text == original {
    tab.press("escape")
  } else {
    for press in 1..=6 {
      tab.press("escape")
      expect tab.is_visible("Discard what you typed?") == (press % 2 == 1)
    }

    expect tab.value("One dog to a line") == text and tab.is_focused("One dog to a line")
    tab.click("Cancel")
  }

  expect tab.count(css("dialog[open]")) == 0 and start_list(tab) == ["D1", "D2"]
}
