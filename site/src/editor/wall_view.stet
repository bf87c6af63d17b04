// The sheets as they'll hang on the wall. These same elements are what's printed.
import ../sheets/sheet { Sheet }
import ../state
import ./figures { Figures }

pub view WallView() {
  <section class="board" aria-label="Wall sheets">
    <header><Figures/></header>
    <div class="wall paper-{state.current.paper.name}">
      for number in 1..=state.sheets.pages.size {
        <div class="pinned"><Sheet wall={state.sheets} number={number}/></div>
      }
    </div>
  </section>
}
