// Finds the rows in a pasted list: which separator each one uses, and where its names begin.
import unicode
import ./cells
import ./sizes { DogSize }

// The strongest is first. A name may hold any that are weaker than its row's.
pub const separators: List<Text> = ["\t", ";", ",", " – ", " - "]
const bullets: List<Text> = ["•", "*", "-"]

// The cells go from the row's first name on, and leave out the numbering and blanks before it.
pub data Row { cells: List<Text>, is_numbered: Bool, follows_blank: Bool }

// A blank, a name and a size are a row that lacks its first name, and not someone called "XS".
pub fn Row.lacks_first_name(self) -> Bool {
  @follows_blank and @cells is [_, second, ..] and sizes.read(second) is not none
}

pub fn Row.dog_size(self) -> DogSize? {
  names = if @lacks_first_name() { 1 } else { min(2, @cells.size) }
  @cells[names..].filter_map(it => sizes.read(it)).first()
}

// Lines that have no name are left out.
pub fn read(text: Str) -> List<Row> {
  var found = List<Row>(), rest = text
  while not rest.is_empty() {
    (row, after) = split(rest, choose_separator(rest))
    if not row.cells[0].is_empty() { found.push(row) }
    rest = after
  }

  found
}

// A position in `separators`, for the row that `text` begins with.
fn choose_separator(text: Str) -> Size {
  lead = read_lead(text, separators)
  pieces = cells.first_row(lead.rest, separators)
  var seen = pieces.filter_map(it => it.separator)
  if lead.blank_ended_by is some(it) and not cells.is_stray(it) { seen.push(it) }

  // A lone name has none to choose from, and the weakest lets any of them end its numbering.
  choices = separators.filter(it => seen.has(it)).filter_map(it => separators.find(it))
  strongest = choices.first() else return separators.size - 1
  if separators[strongest] == "\t" { return strongest }

  // Only a piece of its own counts as a size, and not one that's cut out of a quoted cell.
  sized = pieces.filter(it => sizes.read(it.text()) is not none)
  choices.first_where(
    choice => sized.any(it => it.separator is none or it.separator == separators[choice])
      and split(text, choice).0.dog_size() is not none
  ) else strongest
}

// The row that `text` begins with, and the text after it. Its numbering may end at a stronger
// separator than its own, but not at a weaker one, as in "10,000 Maniacs; Cia".
fn split(text: Str, choice: Size) -> (Row, Str) {
  from text

  lead = read_lead(text, separators[..=choice])
  row = cells.first_row(lead.rest, [separators[choice]])
  var texts = row.map(it => it.text())
  if not lead.has_marker { texts[0] = without_numbering(texts[0]) }
  (
    Row {
      cells: texts,
      is_numbered: lead.is_numbered,
      follows_blank: lead.blank_ended_by == separators[choice],
    },
    row[row.size - 1].rest,
  )
}

// What's known from the cells before a row's first name.
data Lead {
  rest: Str,
  is_numbered: Bool,
  has_marker: Bool,      // The name's own cell began with numbering, as in "1. Rex".
  blank_ended_by: Str?,  // The separator before the name, if the cell before that is blank.
}

fn read_lead(text: Str, ends: [Text]) -> Lead {
  from text

  (strays, start) = cells.split_leading_strays(text)
  var rest = start, marked = after_bullet(start), is_numbered = false
  var blank_ended_by = if strays.is_empty() { none } else { some(strays.last_bytes(1)) }
  loop {
    if marked is none { marked = after_number(rest) }
    cell = cells.first(marked else rest, ends)
    words = cell.text()
    name = if marked is none { without_numbering(words) } else { words }
    has_number = marked is not none or name != words
    is_numbered = is_numbered or has_number
    if not name.is_empty() or cell.separator is none {
      return Lead {
        rest: marked else rest,
        is_numbered,
        has_marker: marked is not none,
        blank_ended_by,
      }
    }

    // "2. , Bo" has a blank after its number, but "2.,Bo" and a spreadsheet have it in a column.
    is_spaced = words.is_empty() and not cell.written.is_empty() and cell.separator != "\t"
    blank_ended_by = if has_number and not is_spaced { none } else { cell.separator }
    rest = cell.rest
    marked = none
  }
}

// What follows a bullet, if `text` begins with one and then a space or a tab.
fn after_bullet(text: Str) -> Str? {
  start = cells.skip_padding(text)
  rest = start[(try bullets.first_where(it => start.starts_with(it))).size..]
  if rest.starts_with(" ") or rest.starts_with("\u{a0}") or rest.starts_with("\t") {
    rest
  } else {
    none
  }
}

// What follows "12." or "12)", if that's how `text` begins.
fn after_number(text: Str) -> Str? {
  (digits, rest) = unicode.split_prefix_where(cells.skip_padding(text), c => c.is_digit())
  if digits.is_empty() {
    none
  } else {
    some(rest.strip_prefix(".") else try rest.strip_prefix(")"))
  }
}

// A cell that's only a number has nothing left.
fn without_numbering(cell: Str) -> Str {
  if cell.chars.all(c => c.is_digit()) { "" } else { cells.trimmed(after_number(cell) else cell) }
}
