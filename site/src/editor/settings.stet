// What's printed round the blocks, and on what paper.
import ../rules/plan { Paper }
import ../rules/words { Language }
import ../state

pub view Settings() {
  live now = state.current

  <div class="stack">
    <label>
      "Name of the event"
      <input value={@now.title} on.input={state.change(it => it.title = value, field: "title")}/>
    </label>
    <label>
      "Club, place and date"
      <input
        value={@now.details}
        on.input={state.change(it => it.details = value, field: "details")}
      />
    </label>
    <div class="field-pair">
      <label>
        "Language"
        <select value={@now.language} on.change={state.change(it => it.set_language(value))}>
          for language in Language.all { <option value={language.name}>{language.label}</option> }
        </select>
      </label>
      <label>
        "Paper"
        <select value={@now.paper} on.change={state.change(it => it.paper = value)}>
          for paper in Paper.all {
            <option value={paper.name}>{paper.name.upper_ascii()}</option>
          }
        </select>
      </label>
    </div>
    <div class="field-pair">
      <label>
        "First race at"
        <input
          type="time"
          value={@now.first_race}
          on.change={state.change(it => it.first_race = value, field: "time")}
        />
      </label>
      <label>
        "Minutes per race"
        <input
          inputmode="numeric"
          value={@now.minutes_per_race}
          on.change={state.change(it => it.minutes_per_race = value)}
        />
      </label>
    </div>
    <small class="muted">"Leave the time empty for a running order without times."</small>
    <label>
      <input
        type="checkbox"
        role="switch"
        checked={@now.has_lists}
        on.change={state.change(it => it.has_lists = checked)}
      />
      "Add a start list and a running order"
    </label>
  </div>
}
