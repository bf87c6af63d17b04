// Lists as they come from emails and spreadsheets, pasted into the page and read back from it.
import json
import test_tabs { BrowserTab, css }
import ./helpers { open_with, plan_for }
import ./rules/entrants { Entrant }
import ./rules/plan { Plan }

with test_tabs

fn pasted(list: Str) -> BrowserTab {
  tab = open_with(plan_for(:knockout, 0))
  tab.click("Paste a list")
  tab.paste("One dog to a line", list)
  tab
}

// Each dog as "name|handler|size".
fn listed(tab: BrowserTab) -> List<Text> {
  (dogs, handlers) = (tab.texts(css(".names .dog")), tab.texts(css(".names .handler")))
  List.filled_by(dogs.size, at => {
    label = if handlers[at].is_empty() { dogs[at] } else { "{dogs[at]}, {handlers[at]}" }
    "{dogs[at]}|{handlers[at]}|{tab.value("Size of {label}")}"
  })
}

test "a note with a line break in it enters no dog" {
  tab = pasted("Zorro\tAnna\tL\t\"Allergic.\nComes at 11\"\nRex\tBo\tS")
  tab.click("Use this list")
  expect listed(tab) == ["Zorro|Anna|l", "Rex|Bo|s"]
}

fn with_names(names: [Text]) -> Plan {
  var plan = plan_for(:knockout, names.size)
  for at, name in names {
    plan.entrants[at].dog = name
    plan.entrants[at].handler = names[(at + 1) % names.size]
  }

  plan
}

fn saved_dogs(tab: BrowserTab) -> List<Entrant> {
  json.decode<Plan>(tab.stored(:unsent, "plan") else panic("nothing is saved")).entrants
}

test "an edit of the list leaves the other dogs as they were saved" {
  plan = with_names([`"Rex"`, "- Molly", "Namn", "Sigge, Jr;"])
  tab = open_with(plan)
  tab.click("Edit")
  tab.type("One dog to a line", tab.value("One dog to a line") + "\nLoke")
  tab.click("Use this list")
  expect saved_dogs(tab) == plan.entrants + [Entrant { id: 4, dog: "Loke" }]
}

test "a list that's used unchanged stays the same, whatever its names hold" {
  plan = with_names(["Namn", `"Rex"`, "- Molly", "", " Two\nlines ", "Tab\tby\r"])
  tab = open_with(plan)
  tab.click("Edit")
  tab.click("Use this list")
  expect not tab.is_visible("One dog to a line") and saved_dogs(tab) == plan.entrants
}

test "a stray separator, numbering or a note doesn't hide that Anna has both dogs" {
  (line, size) = each(
    ("Tindra, Anna, S\t", "s"),
    ("\tTindra, Anna, S", "s"),
    ("Tindra, Anna, S;", "s"),
    ("2.\tTindra, Anna, S", "s"),
    ("•\tTindra, Anna, S", "s"),
    ("- Tindra, Anna, S", "s"),
    ("Tindra, Anna, S, kommer sent; ring först", "s"),
    ("Tindra - Anna - S - kommer sent, ca 11", "s"),
    ("Tindra, Anna\t", ""),
  )
  tab = pasted("Zorro, Anna, L\n{line}")
  tab.click("Use this list")
  expect listed(tab) == ["Zorro|Anna|l", "Tindra|Anna|{size}"]
  expect tab.texts(css(".note")) == ["Anna has both dogs in race 1. Move one, or find a stand-in."]
}

test "a row of ordinary headings doesn't take the top seed's bye" {
  heading = each(
    "Nr.\tHund\tFörare",
    "Hund\tÄgare",
    "Namn\tFörare",
    "HUNDENS NAMN\tRas",
    "Dog name\tHandler",
  )
  tab = pasted("{heading}\n1\tZorro\tAnna\n2\tTindra\tErik\n3\tRex\tBo")
  tab.click("Use this list")
  expect listed(tab) == ["Zorro|Anna|", "Tindra|Erik|", "Rex|Bo|"]
  expect tab.texts(css(".bye .who")) == ["Zorro"]
}

test "a row with no dog is left out, and the dialog says so" {
  tab = pasted(
    each("1\tZorro\tAnna\tL\n2\t\tBo\tS\n3\tRex\tCia\tM", "Zorro\tAnna\tL\n\tBo\tS\nRex\tCia\tM")
  )
  expect tab.is_visible("Found 2 dogs. The first is Zorro, handled by Anna.")
  expect tab.is_visible("Left out 1 row with no dog.")
  tab.click("Use this list")
  expect listed(tab) == ["Zorro|Anna|l", "Rex|Cia|m"]
}

test "such rows are counted even if there are no others, and are dogs if the handlers come first" {
  tab = pasted("\tSigge\tXS\n\tMolly\tS")
  expect tab.is_visible("Left out 2 rows with no dog.") and tab.is_disabled("Use this list")
  tab.click("The handler comes first")
  expect not tab.has_text(css("dialog"), "Left out")
  tab.click("Use this list")
  expect listed(tab) == ["Sigge||xs", "Molly||s"]
}

test "Edit adds a number, a tab or quotes only where a name would be misread" {
  lines = [
    ("1. Namn, Anna", "1. Namn, Anna"),
    ("2. 007, Erik, S", "2. 007, Erik, S"),
    (`"Rex, the Great", Åsa`, "Rex, the Great\tÅsa"),
    (`"- Molly"`, `"- Molly"`),
    (`"""Sigge""", Bo`, `"""Sigge""", "Bo"`),
    ("Loke,, XS", "Loke, , XS"),
  ]
  tab = pasted(lines.map(it => it.0).join("\n"))
  tab.click("Use this list")
  tab.click("Edit")
  expect tab.value("One dog to a line") == lines.map(it => it.1).join("\n")
}
