import widgets/tabs
import ../rules/warnings
import ../state
import ./block_list { BlockList }
import ./entrant_list { EntrantList }
import ./file_menu
import ./settings { Settings }

table Step | label: Str {
  entrants | "Entrants"
  blocks   | "Blocks"
  event    | "Event"
}

var step = Step.entrants

fn note_count(tab: Step) -> Int {
  match tab {
    :entrants => warnings.about_entrants(state.day).size
    :blocks => warnings.about_all_blocks(state.day).size
    :event => 0
  }
}

pub view Sidebar() {
  <aside class="sidebar" aria-label="Plan">
    if state.is_unreadable {
      <p class="alert warning">"The plan that was saved in this browser couldn't be read."</p>
    }
    if state.current.is_example() {
      <div class="welcome">
        <p>"This day is an example. Change it, and the sheets follow."</p>
        <button
          class="small"
          on.click={
            file_menu.start_afresh()
            @step = :entrants
          }
        >
          "Start your own"
        </button>
      </div>
    }
    <tabs.Tabs
      id="steps"
      aria-label="Steps"
      items={Step.all}
      selected={@step}
      on.select={@step = value}
    >
      view label(tab) {
        {tab.label}
        if note_count(tab) > 0 {
          <span class="badge warning" aria-hidden="true">{note_count(tab)}</span>
        }
      }
    </tabs.Tabs>
    <tabs.Panel id="steps">
      match @step {
        :entrants => <EntrantList/>
        :blocks => <BlockList/>
        :event => <Settings/>
      }
    </tabs.Panel>
  </aside>
}
