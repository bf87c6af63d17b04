import icons { Icon }
import widgets/dialog
import ../rules/warnings
import ../state
import ./file_menu { FileMenu }

action print_all() {
  skip if running

  notes = warnings.about_entrants(state.day) + warnings.about_all_blocks(state.day)
  is_wanted = notes.is_empty()
    or await dialog.confirm(
      "Is this what you meant?",
      detail: notes.join(" "),
      accept: "Print anyway",
    )
  if is_wanted { Window.print() }
}

pub view TopBar() {
  <header class="top-bar">
    <span class="logo"><Icon name={icons.dog}/></span>
    <h1>"Wall Sheet Builder"</h1>
    <button
      class="ghost icon"
      aria-label="Undo"
      data-tip="Undo"
      disabled={not state.can_undo}
      on.click={state.undo_change()}
    >
      <Icon name={icons.undo_2}/>
    </button>
    <button
      class="ghost icon"
      aria-label="Redo"
      data-tip="Redo"
      disabled={not state.can_redo}
      on.click={state.redo_change()}
    >
      <Icon name={icons.redo_2}/>
    </button>
    <FileMenu/>
    <button class="primary" disabled={state.sheets.pages.is_empty()} on.click={print_all()}>
      <Icon name={icons.printer}/>"Print"
    </button>
  </header>
}
