// The list of entrants, and how it's read from whatever the secretary pastes.
import json { Json }
import unicode
import ./cells { Separator }
import ./rows { Row }
import ./sizes { DogSize }

// A bracket of this many takes seventeen sheets, which is as far as one can be split.
pub const max_entrants = 256

pub data Entrant { key id: Int, dog: Text, handler: Text = "", size: DogSize? = none }
pub Entrant is Json

// The order is the seeding, best first.
pub type Entrants = List<Entrant> where it.size <= max_entrants and has_distinct_ids(it)

fn has_distinct_ids(entrants: [Entrant]) -> Bool {
  Set.of(entrants.map(it => it.id)).size == entrants.size
}

// One of these is enough to make headings of the first row.
const sure_headings: List<Text> = [
  "hund", "hundnamn", "hundens namn", "namn", "förare", "ägare",
  "dog", "dog name", "name", "handler", "owner",
]

// Some of these could be a dog's name, as in "No, Bo", so a row needs one for each of its names.
const headings: List<Text> = ["#", "no", "no.", "dog", "handler", "nr", "startnr", "hund", "förare"]

pub data Reading { entrants: List<Entrant> = [], rows_without_dog: Size = 0 }

// Reads a dog, its handler and its size from each row. Blank lines, headings, numbering and any
// other columns are left out.
pub fn read_list(text: Str, is_handler_first: Bool) -> Reading {
  var found = List<Entrant>(), rows_without_dog: Size = 0
  for at, row in rows.read(text) {
    dog = row.cells[0]
    handler = if row.lacks_first_name() { "" } else { row.cells.get(1) else "" }
    if found.is_empty() and rows_without_dog == 0 and is_heading_row(row, at, dog, handler) {
      continue
    }

    if row.lacks_first_name() and not is_handler_first {
      rows_without_dog += 1
      continue
    }

    entrant = Entrant { id: found.size, dog, handler, size: row.dog_size() }
    found.push(if is_handler_first { entrant.swapped() } else { entrant })
  }

  Reading { entrants: found, rows_without_dog }
}

pub fn read(text: Str, is_handler_first: Bool = false) -> List<Entrant> {
  read_list(text, is_handler_first).entrants
}

// A row that's numbered is an entrant's, whatever it says.
fn is_heading_row(row: Row, at: Size, dog: Str, handler: Str) -> Bool {
  if row.is_numbered { return false }
  if at == 0 and [dog, handler].any(it => sure_headings.has(key_of(it))) { return true }
  is_heading(dog) and (handler.is_empty() or is_heading(handler))
}

fn is_heading(cell: Str) -> Bool { headings.has(key_of(cell)) }

// The list as text to edit, which `read` takes back.
pub fn write(entrants: [Entrant]) -> Text {
  List.filled_by(entrants.size, at => write_line(entrants[at], at + 1)).join("\n")
}

// The plainest line that reads back. A dog such as "007" would be taken for numbering, unless its
// line has a number already.
fn write_line(entrant: Entrant, number: Int) -> Text {
  has_separator =
    Separator.all.any(it => entrant.dog.contains(it.text) or entrant.handler.contains(it.text))
  plain = join_cells(entrant, if has_separator { "\t" } else { ", " })
  handler = if entrant.handler.is_empty() { "" } else { cells.quoted(entrant.handler) }
  quoted = join_cells(Entrant { ..entrant, dog: cells.quoted(entrant.dog), handler }, ", ")
  for line in [plain, "{number}. {plain}"] {
    if reads_back(line, entrant) and not cells.may_leave_a_quote_open(line) { return line }
  }

  if reads_back(quoted, entrant) { quoted } else { "{number}. {quoted}" }
}

fn reads_back(line: Str, entrant: Entrant) -> Bool { read(line) == [Entrant { ..entrant, id: 0 }] }

fn join_cells(entrant: Entrant, separator: Str) -> Text {
  if entrant.size is some(size) {
    return [entrant.dog, entrant.handler, size.letters].join(separator)
  }

  if entrant.handler.is_empty() { entrant.dog } else { entrant.dog + separator + entrant.handler }
}

pub fn Entrant.label(self) -> Text {
  if @handler.is_empty() { @dog } else { "{@dog}, {@handler}" }
}

// Names have the same key if they differ only in case, in spacing or in how an accent was typed.
pub fn key_of(name: Str) -> Text { unicode.words(unicode.name_key(name)).join(" ") }

// For a list that has the handlers first. A lone name is still taken to be the dog's.
fn Entrant.swapped(self) -> Entrant {
  if @handler.is_empty() { self } else { Entrant { ..self, dog: @handler, handler: @dog } }
}

// Those who seem to be listed more than once. Two dogs may well share a name, but hardly a handler
// too.
pub fn repeated(entrants: [Entrant]) -> List<Text> {
  groups = entrants.group_by(it => key_of(it.label()))
  groups.values().filter(group => group.size > 1).map(group => group[0].label())
}

// The newcomers are seeded last, and get ids that aren't in use.
pub fn joined(listed: [Entrant], newcomers: [Entrant]) -> List<Entrant> {
  used = Set.of(listed.map(it => it.id))
  var all = listed.list(), id = 0
  for newcomer in newcomers {
    while used.has(id) { id += 1 }
    all.push(Entrant { ..newcomer, id })
    id += 1
  }

  all
}
