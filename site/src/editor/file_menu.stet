// Starting afresh, and taking a plan to and from a file. Each of these can be undone.
import browser
import icons { Icon }
import json
import uploads
import widgets/menus
import widgets/toasts
import ../rules/plan { Plan }
import ../state

fn replace_plan(next: Plan, notice: Str) {
  menus.close_popover()
  if next == state.current { return }
  state.change(it => it = next)
  toasts.show("{notice} Undo brings back what you had.")
}

pub fn start_afresh() {
  replace_plan(state.current.emptied(), "This is a new event.")
}

fn save() {
  menus.close_popover()
  name: Text = if state.current.title.is_blank() {
    "wall sheets"
  } else {
    state.current.title.trim()
  }

  Files.download(File([json.encode(state.current)], "{name}.json"))
}

action open(file: File) {
  queue if running

  text = await Files.read_text(file)
  if text is some(contents) and json.try_decode<Plan>(contents) is some(opened) {
    replace_plan(opened, "Opened {Files.name(file)}.")
  } else {
    toasts.show("{Files.name(file)} isn't a plan that was saved from this page.", kind: :error)
  }
}

pub view FileMenu() {
  <menus.Popover class="ghost" aria-label="File" popup_label="File actions" popup_class="file-menu">
    view label() {
      <Icon name={icons.folder}/> <span class="wide-only">"File"</span>
    }
    <button class="ghost" on.click={start_afresh()}>
      <Icon name={icons.file_plus}/>"New event"
    </button>
    <uploads.FileButton
      class="ghost"
      accept=".json"
      multiple={false}
      on.files={for file in value { open(file) }}
    >
      <Icon name={icons.folder_open}/>"Open a saved plan"
    </uploads.FileButton>
    <button class="ghost" on.click={save()}><Icon name={icons.download}/>"Save to a file"</button>
    <button class="ghost" on.click={replace_plan(plan.example(), "This is the example.")}>
      <Icon name={icons.paw_print}/>"Show the example"
    </button>
  </menus.Popover>
}
