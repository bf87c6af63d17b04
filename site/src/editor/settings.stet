// What's printed round the blocks, on what paper, and whether the day is raced by size.
import ../rules/classes { Join }
import ../rules/plan { Paper }
import ../rules/words { Language }
import ../state

pub view Settings() {
  live now = state.current

  <div class="stack">
    <label>
      "Name of the event"
      <input value={@now.title} on.input={state.change(it => it.title = value, field: "title")}/>
    </label>
    <label>
      "Club, place and date"
      <input
        value={@now.details}
        on.input={state.change(it => it.details = value, field: "details")}
      />
    </label>
    <div class="field-pair">
      <label>
        "Language"
        <select value={@now.language} on.change={state.change(it => it.set_language(value))}>
          for language in Language.all { <option value={language.name}>{language.label}</option> }
        </select>
      </label>
      <label>
        "Paper"
        <select value={@now.paper} on.change={state.change(it => it.paper = value)}>
          for paper in Paper.all {
            <option value={paper.name}>{paper.name.upper_ascii()}</option>
          }
        </select>
      </label>
    </div>
    <div class="field-pair">
      <label>
        "First race at"
        <input
          type="time"
          value={@now.first_race}
          on.change={state.change(it => it.first_race = value, field: "time")}
        />
      </label>
      <label>
        "Minutes per race"
        <input
          inputmode="numeric"
          value={@now.minutes_per_race}
          on.change={state.change(it => it.minutes_per_race = value)}
        />
      </label>
    </div>
    <small class="muted">"Leave the time empty for a running order without times."</small>
    <label>
      <input
        type="checkbox"
        role="switch"
        checked={@now.has_lists}
        on.change={state.change(it => it.has_lists = checked)}
      />
      "Add a start list and a running order"
    </label>
    <label>
      <input
        type="checkbox"
        role="switch"
        checked={@now.by_size.is_on}
        on.change={state.change(it => it.by_size.is_on = checked)}
      />
      "Race by size"
    </label>
    if @now.by_size.is_on { <ClassSettings/> }
  </div>
}

fn set_joined(join: Join, is_joined: Bool) {
  joins =
    Join.all.filter(it => if it == join { is_joined } else { state.current.by_size.joins.has(it) })
  state.change(it => it.by_size.joins = joins)
}

view ClassSettings() {
  live now = state.current.by_size
  live classes = state.day.divisions.filter_map(
    it => it.class.map(
      class => "{class.name(:english)} ({it.positions.size.with_noun("dog", "dogs")})"
    )
  )

  <div class="field-pair">
    for join in Join.all {
      <label>
        <input
          type="checkbox"
          checked={@now.joins.has(join)}
          on.change={set_joined(join, checked)}
        />
        "Join {join.smaller.letters} and {join.larger.letters}"
      </label>
    }
  </div>
  <label>
    <input
      type="checkbox"
      checked={@now.is_largest_first}
      on.change={state.change(it => it.by_size.is_largest_first = checked)}
    />
    "Run the largest first"
  </label>
  <label>
    "Minutes to change heights"
    <input
      inputmode="numeric"
      value={@now.minutes_to_change}
      on.change={state.change(it => it.by_size.minutes_to_change = value)}
    />
  </label>
  if not @classes.is_empty() {
    <small class="classes muted">"The classes, in order: {@classes.join(", ")}."</small>
  }
}
