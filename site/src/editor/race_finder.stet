// Answers the question that the secretary hears all day: "When does my dog run?"
import fields
import icons { Icon }
import extra/data_table
import widgets/dialog
import ../paper/printout { Printout }
import ../paper/references
import ../paper/wall { Wall }
import ../rules/race { Runner }
import ../state

pub data Listing {
  number: Int,
  time: Text,
  class: Text,
  round: Text,
  red: Text,
  blue: Text,
  page: Size,
  is_hurried: Bool,
}

pub Listing is fields.Fields

fn listing(sheets: Printout, number: Int) -> Listing {
  line = sheets.day.races[number - 1]
  wall = sheets.wall_of(line)
  heat = wall.race_numbered(number)
  Listing {
    number,
    time: sheets.day.start_of(number) else "",
    class: wall.division.class.map(it => it.name(wall.language())) else "",
    round: "{references.round_name(wall, heat.fixture)} · {wall.block_name(heat.fixture.stage())}",
    red: full_name(wall, heat.red),
    blue: full_name(wall, heat.blue),
    page: wall.page_of(heat.fixture),
    is_hurried: line.at > 0 and wall.race_numbered(number - 1).may_share_a_dog(heat),
  }
}

fn full_name(wall: Wall, runner: Runner) -> Text {
  if runner is :entrant(at) {
    wall.division.plan.entrants[at].label()
  } else {
    references.runner_name(wall, runner)
  }
}

pub view RaceFinder(on.open: Size, on.close) {
  live rows = List.filled_by(state.day.races.size, at => listing(state.sheets, at + 1))
  live columns = [
    data_table.column("number", "Race", width: 80, cell_class: "wrap"),
    data_table.column(
      "time",
      "Time",
      hidden: state.current.first_race is none,
      width: 120,
      searchable: false,
    ),
    data_table.column(
      "class",
      "Class",
      hidden: not state.current.by_size.is_on,
      width: 100,
      cell_class: "wrap",
      searchable: false,
    ),
    data_table.column("round", "Round", cell_class: "wrap"),
    data_table.column("red", "Red course", cell_class: "wrap"),
    data_table.column("blue", "Blue course", cell_class: "wrap"),
    data_table.column("page", "Sheet", width: 90, searchable: false),
  ]
  live table = data_table.table(@rows, it => "{it.number}", @columns, is_paged: false)

  <dialog.Dialog class="finder" aria-label="Races" on.close={on.close()}>
    <header>
      <h2>"Races"</h2>
      <button class="ghost icon" aria-label="Close" on.click={on.close()}>
        <Icon name={icons.x}/>
      </button>
    </header>
    <data_table.Search table={@table} label="Dog, handler or round" autofocus/>
    <data_table.Table
      table={@table}
      label="All races"
      class="in-pane"
      empty="No race matches."
      style.max-height="62dvh"
    >
      view cell(row, field) {
        if field == "page" {
          <button
            class="link"
            aria-label="Page {row.page}, for race {row.number}"
            on.click={on.open(row.page)}
          >
            "Page {row.page}"
          </button>
        } else if field == "number" {
          <span class="race-number">"{@table.cell_text(row, field)}"</span>
          if row.is_hurried { " " <span class="badge warning">"No rest"</span> }
        } else {
          "{@table.cell_text(row, field)}"
        }
      }
    </data_table.Table>
    if @rows.any(it => it.is_hurried) {
      <small class="muted">
        "“No rest” means that a dog may come straight from the race before, so allow a pause."
      </small>
    }
  </dialog.Dialog>
}
