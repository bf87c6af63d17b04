// Lists as they come from emails and spreadsheets, pasted into the page and read back from it.
import test_tabs { BrowserTab, css }
import ./helpers { open_with, plan_for }

with test_tabs

fn pasted(list: Str) -> BrowserTab {
  tab = open_with(plan_for(:knockout, 0))
  tab.click("Paste a list")
  tab.paste("One dog to a line", list)
  tab
}

// Each dog as "name|handler|size".
fn listed(tab: BrowserTab) -> List<Text> {
  (dogs, handlers) = (tab.texts(css(".names .dog")), tab.texts(css(".names .handler")))
  List.filled_by(dogs.size, at => {
    label = if handlers[at].is_empty() { dogs[at] } else { "{dogs[at]}, {handlers[at]}" }
    "{dogs[at]}|{handlers[at]}|{tab.value("Size of {label}")}"
  })
}

test "a note with a line break in it enters no dog" {
  tab = pasted("Zorro\tAnna\tL\t\"Allergic.\nComes at 11\"\nRex\tBo\tS")
  tab.click("Use this list")
  expect listed(tab) == ["Zorro|Anna|l", "Rex|Bo|s"]
}
