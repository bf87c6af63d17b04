import ./sheets/sheet { Sheet }
import ./state

view Page() {
  <main class="wall">
    for number in 1..=state.sheets.pages.size {
      <Sheet wall={state.sheets} number={number}/>
    }
  </main>
}
