// The sheets as they'll hang on the wall. These same elements are what's printed.
import icons { Icon }
import ../sheets/sheet { Sheet }
import ../state
import ./figures { Figures }
import ./race_finder { RaceFinder }
import ./viewer { Viewer }

var enlarged: Size? = none
var is_finding = false

// Another tab may take away the page that's being looked at.
task close_missing_page {
  run while @enlarged is some(number) and number > state.sheets.pages.size

  @enlarged = none
}

pub view WallView() {
  <section class="board" aria-label="Wall sheets">
    <header>
      <Figures/>
      if not state.day.races.is_empty() {
        <button on.click={@is_finding = true}><Icon name={icons.search}/>"Find a race"</button>
      }
    </header>
    if state.sheets.pages.is_empty() {
      <div class="card empty">
        <Icon name={icons.paw_print}/>
        <h2>"The wall is bare"</h2>
        <p>"The sheets appear here once you have entrants, and a block to put them in."</p>
      </div>
    }
    <div class="wall paper-{state.current.paper.name}">
      for number in 1..=state.sheets.pages.size {
        <div class="pinned" class.unprinted={@enlarged is some(only) and only != number}>
          <Sheet sheets={state.sheets} number={number}/>
          <button
            class="plain enlarge"
            aria-label="Enlarge page {number}"
            on.click={@enlarged = number}
          >
            <Icon name={icons.zoom_in}/>
          </button>
        </div>
      }
    </div>
  </section>
  if @is_finding {
    <RaceFinder on.open={@enlarged = value} on.close={@is_finding = false}/>
  }
  if @enlarged is some(number) {
    <Viewer number={number} on.turn={@enlarged = value} on.close={@enlarged = none}/>
  }
}
