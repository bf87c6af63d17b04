import json
import test_tabs { BrowserTab, open_tab }
import ./rules/entrants { Entrant }
import ./rules/formats { Format }
import ./rules/plan { Plan }

// The dogs are called D1, D2 and so on, in the order of their seeding.
pub fn plan_for(format: Format, field: Size) -> Plan {
  Plan {
    entrants: List.filled_by(field, id => Entrant { id, dog: "D{id + 1}" }),
    blocks: format.blocks(:english),
  }
}

pub fn open_with(saved: Plan) -> BrowserTab {
  tab = open_tab("/")
  tab.store(:unsent, "plan", json.encode(saved))
  tab
}
