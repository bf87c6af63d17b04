// Finds the rows in a pasted list, and the separator that each one uses.
import ./cells { Separator }
import ./numbering
import ./sizes { DogSize }

// The cells go from the row's first name on, and leave out the numbering and blanks before it.
pub data Row { cells: List<Text>, is_numbered: Bool, follows_blank: Bool }

// A blank, a name and a size are a row that lacks its first name, and not someone called "XS".
pub fn Row.lacks_first_name(self) -> Bool {
  @follows_blank and @cells is [_, second, ..] and sizes.read(second) is not none
}

pub fn Row.dog_size(self) -> DogSize? {
  names = if @lacks_first_name() { 1 } else { min(2, @cells.size) }
  @cells[names..].filter_map(it => sizes.read(it)).first()
}

// Lines that have no name are left out.
pub fn read(text: Str) -> List<Row> {
  var found = List<Row>(), rest = text
  while not rest.is_empty() {
    (row, after) = split(rest, choose_separator(rest))
    if not row.cells[0].is_empty() { found.push(row) }
    rest = after
  }

  found
}

// For the row that `text` begins with, it's a tab if there is one. Otherwise it's the strongest
// that gives the row a size, or else the strongest that the row has.
fn choose_separator(text: Str) -> Separator {
  // Numbering and strays have no say, but the comma in ", Bo" does.
  lead = numbering.read_lead(text, Separator.all)
  pieces = cells.first_row(lead.name_cell.text, Separator.all)
  choices = Separator.all.filter(
    choice => pieces.any(it => it.separator == choice)
      or (lead.blank_ended_by == choice and not choice.may_be_stray())
  )

  // A lone name has none to choose from, and the weakest lets any of them end its numbering.
  strongest = choices.first() else return :hyphen
  if strongest == :tab { return :tab }

  // Only a piece of its own counts as a size, and not one that's cut out of a quoted cell.
  sized = pieces.filter(it => sizes.read(it.text()) is not none)
  choices.first_where(
    choice => sized.any(it => it.separator is none or it.separator == choice)
      and split(text, choice).0.dog_size() is not none
  ) else strongest
}

// The row that `text` begins with, and the text after it. Its numbering may end at a stronger
// separator than its own, but not at a weaker one, as in "10,000 Maniacs; Cia".
fn split(text: Str, separator: Separator) -> (Row, Str) {
  from text

  lead = numbering.read_lead(text, separator.and_stronger())
  row = cells.first_row(lead.name_cell.text, [separator])
  var texts = row.map(it => it.text())
  texts[0] = lead.name_cell.name_in(texts[0])
  (
    Row {
      cells: texts,
      is_numbered: lead.is_numbered,
      follows_blank: lead.blank_ended_by == separator,
    },
    row[row.size - 1].rest,
  )
}
