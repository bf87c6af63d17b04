import widgets/tabs
import ./block_list { BlockList }
import ./entrant_list { EntrantList }
import ./settings { Settings }

table Step | label: Str {
  entrants | "Entrants"
  blocks   | "Blocks"
  event    | "Event"
}

var step = Step.entrants

pub view Sidebar() {
  <aside class="sidebar" aria-label="Plan">
    <tabs.Tabs
      id="steps"
      aria-label="Steps"
      items={Step.all}
      selected={@step}
      on.select={@step = value}
    >
      view label(tab) { {tab.label} }
    </tabs.Tabs>
    <tabs.Panel id="steps">
      match @step {
        :entrants => <EntrantList/>
        :blocks => <BlockList/>
        :event => <Settings/>
      }
    </tabs.Panel>
  </aside>
}
