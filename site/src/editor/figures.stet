// The day at a glance, to help in choosing a format.
import ../rules/workload
import ../state

pub view Figures() {
  live races = state.day.races.size
  live runs = workload.runs_per_dog(state.day)

  <dl class="figures">
    <Figure name="Dogs" value="{state.current.entrants.size}"/>
    <Figure name="Races" value="{@races}"/>
    <Figure
      name="Races per dog"
      value={
        if @runs.fewest == @runs.most { "{@runs.most}" } else { "{@runs.fewest}–{@runs.most}" }
      }
    />
    <Figure name="Takes about" value={length(state.day.minutes())}/>
    <Figure name="Sheets" value="{state.sheets.pages.size}"/>
  </dl>
}

view Figure(name: Str, value: Str) {
  <div><dt>{name}</dt><dd>{value}</dd></div>
}

fn length(minutes: Int) -> Text {
  if minutes < 60 { return "{minutes} min" }
  if minutes % 60 == 0 { "{minutes / 60} h" } else { "{minutes / 60} h {minutes % 60} min" }
}
