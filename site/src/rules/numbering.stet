// Gets past what comes before a row's first name, which is its numbering and any blank cells.
//
// Numbering is a number in a cell of its own, or a *marker* at the start of a cell. That's "12." or
// "12)", or in a line's first cell, a bullet.
import unicode
import ./cells { Cell, Separator }

const bullets: List<Text> = ["•", "*", "-"]

// What's known from the start of a row, as far as its first name.
pub data Lead {
  name_cell: Start,
  is_numbered: Bool,
  blank_ended_by: Separator?,  // The separator before the name, if the cell before that is blank.
}

// The text from a cell on, without the marker that it may have begun with. A marker is passed
// before the cell is cut, since a quote may open after it.
pub data Start { text: Str, has_marker: Bool }

// What a cell at the start of a row can hold. The examples are followed by a comma.
table Contents     | has_number: Bool | has_name: Bool | is_blank: Bool {
  name             | false            | true           | false  // "Rex"
  number_and_name  | true             | true           | false  // "2. Rex"
  number           | true             | false          | false  // "2" or "2."
  number_and_blank | true             | false          | true   // "2. "
  blank            | false            | false          | true   // ""
}

// A cell before the name may end at any of the separators.
pub fn read_lead(line: Str, separators: [Separator]) -> Lead {
  from line

  (stray, text) = cells.skip_strays(line)
  var lead = Lead { name_cell: line_start(text), is_numbered: false, blank_ended_by: stray }
  loop {
    cell = cells.first(lead.name_cell.text, separators)
    contents = lead.name_cell.contents_of(cell)
    if contents.has_number { lead.is_numbered = true }
    if contents.has_name or cell.separator is none { return lead }

    lead.blank_ended_by = if contents.is_blank { cell.separator } else { none }
    lead.name_cell = cell_start(cell.rest)
  }
}

fn Start.contents_of(self, cell: Cell) -> Contents {
  text = cell.text()
  if @has_marker {
    if not text.is_empty() { return :number_and_name }

    // "2. , Bo" has a blank after its number, but "2.,Bo" and a spreadsheet have it in a column.
    return if cell.written.is_empty() or cell.separator == :tab {
      :number
    } else {
      :number_and_blank
    }
  }

  if text.is_empty() { return :blank }
  name = @name_in(text)
  if name == text { :name } else if name.is_empty() { :number } else { :number_and_name }
}

// The name in the text of a cell that starts here. A cell has one number at most, so "1. 007" is a
// dog. If it had no marker, it may still be just a number, or have a marker inside its quotes.
pub fn Start.name_in(self, text: Str) -> Str {
  from text

  if @has_marker { return text }
  if text.chars.all(c => c.is_digit()) { "" } else { cells.trimmed(after_number(text) else text) }
}

fn line_start(text: Str) -> Start {
  Start { text: after_bullet(text) else return cell_start(text), has_marker: true }
}

fn cell_start(text: Str) -> Start {
  rest = after_number(text)
  Start { text: rest else text, has_marker: rest is not none }
}

// What follows a bullet, if `text` begins with one and then a space or a tab.
fn after_bullet(text: Str) -> Str? {
  start = cells.skip_padding(text)
  rest = start[(try bullets.first_where(it => start.starts_with(it))).size..]
  if rest.starts_with(" ") or rest.starts_with("\u{a0}") or rest.starts_with("\t") {
    rest
  } else {
    none
  }
}

// What follows "12." or "12)", if that's how `text` begins.
fn after_number(text: Str) -> Str? {
  (digits, rest) = unicode.split_prefix_where(cells.skip_padding(text), c => c.is_digit())
  if digits.is_empty() {
    none
  } else {
    some(rest.strip_prefix(".") else try rest.strip_prefix(")"))
  }
}
