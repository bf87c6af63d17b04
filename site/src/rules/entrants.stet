// The list of entrants, and how it's read from whatever the secretary pastes.
import json { Json }
import unicode
import ./sizes { DogSize }

// A bracket of this many takes seventeen sheets, which is as far as one can be split.
pub const max_entrants = 256

pub data Entrant { key id: Int, dog: Text, handler: Text = "", size: DogSize? = none }
pub Entrant is Json

// The order is the seeding, best first.
pub type Entrants = List<Entrant> where it.size <= max_entrants and has_distinct_ids(it)

fn has_distinct_ids(entrants: [Entrant]) -> Bool {
  Set.of(entrants.map(it => it.id)).size == entrants.size
}

// A line is split at the first of these that it has, so a name may hold any of the later ones.
const separators: List<Text> = ["\t", ";", ",", " – ", " - "]
const headings: List<Text> = ["#", "no", "no.", "dog", "handler", "nr", "startnr", "hund", "förare"]

// Reads a dog, its handler and its size from each line. Blank lines, a row of headings, numbering
// and any other columns are left out.
pub fn read(text: Str, is_handler_first: Bool = false) -> List<Entrant> {
  var found = List<Entrant>()
  for line in text.lines() {
    (dog, handler, size) = read_line(line, is_handler_first) else continue
    if found.is_empty() and is_heading_row(line, dog, handler) { continue }

    entrant = Entrant { id: found.size, dog, handler, size }
    found.push(if is_handler_first { entrant.swapped() } else { entrant })
  }

  found
}

// A line that's numbered is an entrant's, whatever it says.
fn is_heading_row(line: Str, dog: Str, handler: Str) -> Bool {
  is_heading(dog) and (handler.is_empty() or is_heading(handler)) and not line[0].is_digit()
}

fn is_heading(cell: Str) -> Bool { headings.has(key_of(cell)) }

fn read_line(line: Str, is_handler_first: Bool) -> (Text, Text, DogSize?)? {
  separator = separators.first_where(it => line.contains(it)) else separators[0]
  var cells: List<Text> = [], follows_blank = false
  for cell in line.split_text(separator) {
    words = trimmed(cell)
    name = if cells.is_empty() { without_numbering(words) } else { words }
    if not (cells.is_empty() and name.is_empty()) { cells.push(name) }
    if cells.is_empty() { follows_blank = words.is_empty() }
  }

  // A blank, a name and a size are a dog that has no handler, and not a dog that's called "XS".
  if is_handler_first
      and follows_blank
      and cells is [_, second, ..]
      and sizes.read(second) is not none {
    cells.insert(1, "")
  }

  size = cells[min(2, cells.size)..].filter_map(it => sizes.read(it)).first()
  (try cells.first(), cells.get(1) else "", size)
}

// Emails leave zero-width spaces and marks of direction about, which `unicode.trim` would keep.
fn trimmed(cell: Str) -> Str {
  unicode.trim_where(cell, c => c.is_space() or unicode.category(c) == :format)
}

// Takes "12." or "12)" off the front, and gives nothing for a cell that's only a number.
fn without_numbering(cell: Str) -> Str {
  (digits, rest) = unicode.split_prefix_where(cell, c => c.is_digit())
  if digits.is_empty() or rest.is_empty() { return rest }
  trimmed(rest.strip_prefix(".") else rest.strip_prefix(")") else cell)
}

// The list as text to edit, which `read` takes back.
pub fn write(entrants: [Entrant]) -> Text {
  List.filled_by(entrants.size, at => write_line(entrants[at], at + 1)).join("\n")
}

// A dog such as "007" would be taken for numbering, unless its line has a number already.
fn write_line(entrant: Entrant, number: Int) -> Text {
  has_separator = separators.any(it => entrant.dog.contains(it) or entrant.handler.contains(it))
  line = if entrant.size is some(size) {
    [entrant.dog, entrant.handler, size.letters].join(if has_separator { "\t" } else { ", " })
  } else if has_separator {
    "{entrant.dog}\t{entrant.handler}"
  } else {
    entrant.label()
  }

  if read(line) == [Entrant { ..entrant, id: 0 }] { line } else { "{number}. {line}" }
}

pub fn Entrant.label(self) -> Text {
  if @handler.is_empty() { @dog } else { "{@dog}, {@handler}" }
}

// Names have the same key if they differ only in case, in spacing or in how an accent was typed.
pub fn key_of(name: Str) -> Text { unicode.words(unicode.name_key(name)).join(" ") }

// For a list that has the handlers first. A lone name is still taken to be the dog's.
fn Entrant.swapped(self) -> Entrant {
  if @handler.is_empty() { self } else { Entrant { ..self, dog: @handler, handler: @dog } }
}

// Those who seem to be listed more than once. Two dogs may well share a name, but hardly a handler
// too.
pub fn repeated(entrants: [Entrant]) -> List<Text> {
  groups = entrants.group_by(it => key_of(it.label()))
  groups.values().filter(group => group.size > 1).map(group => group[0].label())
}

// The newcomers are seeded last, and get ids that aren't in use.
pub fn joined(listed: [Entrant], newcomers: [Entrant]) -> List<Entrant> {
  used = Set.of(listed.map(it => it.id))
  var all = listed.list(), id = 0
  for newcomer in newcomers {
    while used.has(id) { id += 1 }
    all.push(Entrant { ..newcomer, id })
    id += 1
  }

  all
}
