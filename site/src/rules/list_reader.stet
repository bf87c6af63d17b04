// Reads the entrants from whatever the secretary pastes or types, by README.md's "Reading a list".
// cells.stet has the rule for quotes, numbering.stet for numbering and rows.stet for separators.
import ./entrants { Entrant }
import ./rows { Row }

pub data Reading { entrants: List<Entrant> = [], rows_without_dog: Size = 0 }

// Reads a dog, its handler and its size from each row. Blank lines, headings, numbering and any
// other columns are left out.
pub fn read_list(text: Str, is_handler_first: Bool) -> Reading {
  var found = List<Entrant>(), rows_without_dog: Size = 0
  for at, row in rows.read(text) {
    dog = row.cells[0]
    handler = if row.lacks_first_name() { "" } else { row.cells.get(1) else "" }
    if found.is_empty() and rows_without_dog == 0 and is_heading_row(row, at, dog, handler) {
      continue
    }

    if row.lacks_first_name() and not is_handler_first {
      rows_without_dog += 1
      continue
    }

    entrant = Entrant { id: found.size, dog, handler, size: row.dog_size() }
    found.push(if is_handler_first { swapped(entrant) } else { entrant })
  }

  Reading { entrants: found, rows_without_dog }
}

pub fn read(text: Str, is_handler_first: Bool = false) -> List<Entrant> {
  read_list(text, is_handler_first).entrants
}

// For a list that has the handlers first. A lone name is still taken to be the dog's.
fn swapped(entrant: Entrant) -> Entrant {
  if entrant.handler.is_empty() { return entrant }
  Entrant { ..entrant, dog: entrant.handler, handler: entrant.dog }
}

// The words that can head a column. One that heads the numbers could be a dog's name, as in
// "No, Bo", and a synonym for a dog or a handler only counts in the first row.
type Heading = number | dog_or_handler | synonym

table heading_for(key: Str) -> Heading? {
  "#" or "no" or "no." or "nr" or "startnr"  => :number
  "hund" or "förare" or "dog" or "handler"   => :dog_or_handler
  "hundnamn" or "hundens namn" or "namn"     => :synonym
  "ägare" or "dog name" or "name" or "owner" => :synonym
  else                                       => none
}

// A row that's numbered is an entrant's, whatever it says. The first row needs only one heading for
// a dog or a handler, and otherwise each of a row's names has to be a heading.
fn is_heading_row(row: Row, at: Size, dog: Str, handler: Str) -> Bool {
  if row.is_numbered { return false }
  headings =
    [dog, handler].filter(it => not it.is_empty()).map(it => heading_for(entrants.key_of(it)))
  (at == 0 and headings.any(it => it is some(:dog_or_handler | :synonym)))
    or headings.all(it => it is some(:number | :dog_or_handler))
}
