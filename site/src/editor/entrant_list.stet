// The entrants, in the order of their seeding.
import icons { Icon }
import random
import unicode
import extra/sortable { Sortable }
import widgets/toasts
import ../rules/entrants { Entrant, Entrants, max_entrants }
import ../rules/list_reader
import ../rules/sizes { DogSize }
import ../rules/warnings
import ../rules/words
import ../sheets/marks
import ../state
import ./notes { Notes }
import ./paste_dialog { PasteDialog, Purpose }

// Returns false if there are too many.
fn set_entrants(list: [Entrant]) -> ignorable Bool {
  accepted = Entrants.of(list.list()) else {
    toasts.show("There's room for {max_entrants} dogs at most.", kind: :warning)
    return false
  }

  state.change(it => it.entrants = accepted)
  true
}

fn shuffle() {
  var list: List<Entrant> = copy state.current.entrants
  var dice = random.new(Random.below(1 << 50))
  dice.shuffle(edit list)
  set_entrants(list)
}

fn reseed(move: sortable.Move<Int>) {
  var list: List<Entrant> = copy state.current.entrants
  move.apply(edit list, it => it.id)
  set_entrants(list)
}

fn set_size(id: Int, size: DogSize?) {
  set_entrants(state.current.entrants.map(it => if it.id == id {
    Entrant { ..it, size }
  } else {
    it
  }))
}

pub view EntrantList() {
  var dialog: Purpose? = none
  live list = state.current.entrants

  <div class="stack">
    <div class="row actions">
      <button on.click={@dialog = :paste}>
        <Icon name={icons.clipboard_paste}/>"Paste a list"
      </button>
      <button class="ghost" disabled={@list.is_empty()} on.click={@dialog = :correct}>
        <Icon name={icons.pencil}/>"Edit"
      </button>
      <button class="ghost" disabled={@list.size < 2} on.click={shuffle()}>
        <Icon name={icons.shuffle}/>"Shuffle"
      </button>
    </div>
    <Notes notes={warnings.about_entrants(state.day)}/>
    if @list.is_empty() {
      <p class="muted">
        "No dogs yet. Paste a list from an email or a spreadsheet, or add them one by one."
      </p>
    } else {
      <small class="muted">"The top dog is seeded first. Drag one to move it."</small>
      <Sortable
        class="entrants"
        items={@list}
        id={it => it.id}
        name={it => it.label()}
        label="Seeding"
        on.move={reseed(value)}
      >
        view row(entrant) { <EntrantRow entrant={entrant}/> }
      </Sortable>
    }
    <AddOne/>
  </div>
  if @dialog is some(purpose) {
    <PasteDialog
      purpose={purpose}
      on.accept={if set_entrants(value) { @dialog = none }}
      on.close={@dialog = none}
    />
  }
}

view EntrantRow(entrant: Entrant) {
  at = state.current.entrants.find_where(it => it.id == entrant.id) else return
  line = state.day.line_of(at)
  wall = state.sheets.wall_of(line)

  <span class="seed-number">{at + 1}</span>
  <span class="entrant">
    <span class="names">
      <DogName name={entrant.dog}/> " " <small class="handler muted">{entrant.handler}</small>
    </span>
    if wall.destination(:entrant(line.at)) is :pool(pool) {
      <span class="tag tone-{marks.tone(wall, pool.stage)}">
        {words.capitalized(wall.pool_name(pool))}
      </span>
    }
  </span>
  <select
    class="size"
    aria-label="Size of {entrant.label()}"
    value={entrant.size}
    on.change={set_size(entrant.id, value)}
  >
    <option value="" aria-label="No size">"–"</option>
    for size in DogSize.all { <option value={size.name}>{size.letters}</option> }
  </select>
  <button
    class="ghost icon small"
    aria-label="Remove {entrant.label()}"
    on.click={set_entrants(state.current.entrants.filter(it => it.id != entrant.id))}
  >
    <Icon name={icons.x}/>
  </button>
}

// A long name is cut before its last word, as it is on the sheets.
view DogName(name: Str) {
  (start, last_word) = unicode.split_suffix_where(name, c => not c.is_space())

  <b class="dog">
    if not start.is_empty() { <span class="start">{start}</span> }
    <span class="last-word"><bdi>{last_word}</bdi></span>
  </b>
}

// This is outside the view, so that it outlasts a look at another tab of the sidebar.
var typed = ""

view AddOne() {
  live found = list_reader.read(@typed)

  <form
    class="add-one"
    on.submit={if set_entrants(entrants.joined(state.current.entrants, @found)) { @typed = "" }}
  >
    <input aria-label="One more dog" placeholder="Dog, handler, size" value={edit @typed}/>
    <button disabled={@found.is_empty()}>"Add"</button>
  </form>
}
