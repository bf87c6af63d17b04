// One sheet, large enough to read.
import icons { Icon }
import extra/zoomable { Zoomable }
import widgets/dialog
import ../sheets/sheet { Sheet }
import ../state

pub view Viewer(number: Size, on.turn: Size, on.close) {
  live count = state.sheets.pages.size

  <dialog.Dialog class="viewer" aria-label="Page {number}" on.close={on.close()}>
    <header>
      <button
        class="ghost icon"
        aria-label="Previous page"
        disabled={number <= 1}
        on.click={on.turn(number - 1)}
      >
        <Icon name={icons.chevron_left}/>
      </button>
      <h2>"Page {number} of {@count}"</h2>
      <button
        class="ghost icon"
        aria-label="Next page"
        disabled={number >= @count}
        on.click={on.turn(number + 1)}
      >
        <Icon name={icons.chevron_right}/>
      </button>
      <button class="end" aria-label="Print this sheet" on.click={Window.print()}>
        <Icon name={icons.printer}/><span class="wide-only">"Print this sheet"</span>
      </button>
      <button class="ghost icon" aria-label="Close" on.click={on.close()}>
        <Icon name={icons.x}/>
      </button>
    </header>
    <Zoomable label="Sheet" index={number - 1} count={@count} on.swipe={on.turn(value + 1)}>
      <Sheet sheets={state.sheets} number={number}/>
    </Zoomable>
  </dialog.Dialog>
}
