// The plan that's being worked on. It's saved in the browser, and every change can be undone.
import storage
import extra/undo
import ./paper/printout { Printout }
import ./rules/blocks { Block, Blocks }
import ./rules/plan { Plan }
import ./rules/schedule { Schedule }

var history = undo.History<Plan>.new(max_steps: 200)

// The field that the last change was typed in, so that a burst of typing is undone as one step.
var last_field: Text? = none

// Undoing after another tab has changed the plan would erase that tab's work.
live saved =
  storage.slot("plan", plan.example(), area: :unsent, on.outside_change: forget_history())

pub live current = @saved.value
pub live day = Schedule(@current)
pub live sheets = Printout(@day)
pub live is_unreadable = @saved.is_unreadable
pub live can_undo = @history.can_undo()
pub live can_redo = @history.can_redo()

pub fn change(make_change: fn(edit Plan), field: Text? = none) {
  var next = copy @current
  make_change(edit next)
  if next == @current { return }
  if field is none or field != @last_field { @history.record(@current) }
  @last_field = field
  @saved.set(next)
}

pub fn undo_change() {
  var earlier = copy @current
  if @history.undo(edit earlier) { @saved.set(earlier) }
  @last_field = none
}

pub fn redo_change() {
  var later = copy @current
  if @history.redo(edit later) { @saved.set(later) }
  @last_field = none
}

fn forget_history() {
  @history.clear()
  @last_field = none
}

// Returns false, and changes nothing, if a block would come before one that feeds it.
pub fn set_blocks(list: [Block], field: Text? = none) -> ignorable Bool {
  connected = Blocks.of(list.list()) else return false
  change(it => it.blocks = connected, field: field)
  true
}

pub fn change_block(id: Int, make_change: fn(edit Block), field: Text? = none) {
  var list: List<Block> = copy @current.blocks
  if edit list.first_where(it => it.id == id) is some(block) { make_change(edit block) }
  set_blocks(list, field: field)
}
