// Finds the rows in a pasted list: which separator each one uses, and where its names begin.
import unicode
import ./cells

// A row is split at the first of these that it has, so a name may hold any of the later ones.
pub const separators: List<Text> = ["\t", ";", ",", " – ", " - "]

// The cells go from the row's first name on, and leave out the numbering and blanks before it.
pub data Row { cells: List<Text>, is_numbered: Bool, follows_blank: Bool }

// Lines that have no name are left out.
pub fn read(text: Str) -> List<Row> {
  var found = List<Row>(), rest = text
  while not rest.is_empty() {
    (row, after) = split(rest, choose_separator(rest))
    if not row.cells[0].is_empty() { found.push(row) }
    rest = after
  }

  found
}

fn choose_separator(text: Str) -> Text {
  lead = read_lead(text, separators)
  row = cells.first_row(lead.rest, separators)
  skipped = text[..text.size - lead.rest.size]
  separators.first_where(it => skipped.contains(it) or row.any(cell => cell.separator == it))
    else separators[0]
}

// The row that `text` begins with, and the text after it.
fn split(text: Str, separator: Text) -> (Row, Str) {
  from text

  lead = read_lead(text, [separator])
  row = cells.first_row(lead.rest, [separator])
  var texts = row.map(it => it.text())
  if not lead.has_marker { texts[0] = without_numbering(texts[0]) }
  (
    Row { cells: texts, is_numbered: text[0].is_digit(), follows_blank: lead.follows_blank },
    row[row.size - 1].rest,
  )
}

// What comes before a row's first name. A marker is numbering in the name's own cell, as in "1. Rex".
data Lead { rest: Str, has_marker: Bool, follows_blank: Bool }

fn read_lead(text: Str, ends: [Text]) -> Lead {
  from text

  var rest = text, follows_blank = false
  loop {
    marked = after_marker(rest)
    cell = cells.first(marked else rest, ends)
    words = cell.text()
    name = if marked is none { without_numbering(words) } else { words }
    if not name.is_empty() or cell.separator is none {
      return Lead { rest: marked else rest, has_marker: marked is not none, follows_blank }
    }

    follows_blank = words.is_empty() and marked is none
    rest = cell.rest
  }
}

// What follows "12." or "12)", if that's how `text` begins.
fn after_marker(text: Str) -> Str? {
  start = unicode.split_prefix_where(text, cells.is_padding).1
  (digits, rest) = unicode.split_prefix_where(start, c => c.is_digit())
  if digits.is_empty() { none } else { some(rest.strip_prefix(".") else try rest.strip_prefix(")")) }
}

// A cell that's only a number has nothing left.
fn without_numbering(cell: Str) -> Str {
  if cell.chars.all(c => c.is_digit()) { "" } else { cells.trimmed(after_marker(cell) else cell) }
}
