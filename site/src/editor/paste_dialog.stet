// Takes a list of entrants as text, and shows how it's understood before anything changes.
import widgets/dialog
import ../rules/entrants { Entrant }
import ../rules/list_reader { Reading }
import ../rules/list_writer
import ../rules/sizes { DogSize }
import ../state

pub type Purpose = paste | correct

pub view PasteDialog(purpose: Purpose, on.accept: List<Entrant>, on.close) {
  var listed: List<Entrant> = if purpose == :correct { state.current.entrants } else { [] }
  var original = list_writer.write(@listed)
  var text = @original
  var is_handler_first = false

  // A plan that was edited by hand may have names that no line can spell, such as a blank one.
  live reading = if @text == @original and not @is_handler_first {
    Reading { entrants: @listed }
  } else {
    list_reader.read_list(@text, @is_handler_first)
  }

  live found = @reading.entrants
  live title = if purpose == :paste { "Paste the entrants" } else { "Edit the entrants" }
  live can_add = purpose == :paste and not state.current.entrants.is_empty()

  // Escape is easily pressed by mistake, and Undo can't bring the text back.
  action escape() {
    skip if running

    may_close = @text == @original
      or await dialog.confirm(
        "Discard what you typed?",
        accept: "Discard",
        decline: "Keep editing",
        is_destructive: true,
      )

    // Chromium may pass the Escape that declines on to this dialog. Outlasting that key press keeps
    // it from asking again.
    if may_close { await on.close() } else { await sleep(0s) }
  }

  <dialog.AlertDialog aria-label={@title} on.close={escape()}>
    <form on.submit={on.accept(@found)}>
      <h2>{@title}</h2>
      <label>
        "One dog to a line"
        <textarea
          autofocus
          rows="10"
          spellcheck="false"
          placeholder="Zorro, Anna Lindqvist, L\nTindra, Erik Sjöberg, S"
          value={edit @text}
        ></textarea>
      </label>
      <label>
        <input type="checkbox" checked={edit @is_handler_first}/>"The handler comes first"
      </label>
      <p class="reading muted" role="status">
        <span>{describe(@found)}</span>
        if not @found.is_empty() { " " <span class="sizes">{count_sizes(@found)}</span> }
        if @reading.rows_without_dog > 0 {
          " "
          <strong class="left-out">
            "Left out {@reading.rows_without_dog.with_noun("row", "rows")} with no dog."
          </strong>
        }
      </p>
      <footer>
        <button type="button" class="ghost" on.click={on.close()}>"Cancel"</button>
        if @can_add {
          <button
            type="button"
            disabled={@found.is_empty()}
            on.click={on.accept(entrants.joined(state.current.entrants, @found))}
          >
            "Add to the list"
          </button>
        }
        <button class="primary" disabled={@found.is_empty()}>
          if @can_add { "Replace the list" } else { "Use this list" }
        </button>
      </footer>
    </form>
  </dialog.AlertDialog>
}

fn describe(found: [Entrant]) -> Text {
  first = found.first()
    else return "Put a comma, a semicolon or a tab before the handler, and before the size. Columns copied from a spreadsheet work as they are."
  handler = if first.handler.is_empty() { "" } else { ", handled by {first.handler}" }
  "Found {found.size.with_noun("dog", "dogs")}. The first is {first.dog}{handler}."
}

// Such as "Sizes: 8 S, 12 L, 1 without a size."
fn count_sizes(found: [Entrant]) -> Text {
  counts = (DogSize.all.map(it => some(it)) + [none]).filter_map(size => {
    count = found.count(it => it.size == size)
    if count == 0 { none } else { some("{count} {size?.letters else "without a size"}") }
  })

  "Sizes: {counts.join(", ")}."
}
