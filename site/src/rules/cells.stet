// Cuts pasted text into cells. One that's in double quotes may hold separators and line breaks.
import unicode

// A cell as it's written, and what follows it. The last cell in a row has no separator.
pub data Cell { written: Str, separator: Str?, rest: Str }

// The cell that `text` begins with, which may end at any of the separators.
pub fn first(text: Str, separators: [Text]) -> Cell {
  from text

  if quoted_size(text) is some(size) {
    cell = cut(text, size, separators)
    if trimmed(cell.written[size..]).is_empty() or ends_its_line(text[size..]) { return cell }
  }

  cut(text, 0, separators)
}

// The cells in the row that `text` begins with. There's always at least one. Tabs and semicolons at
// the row's end are strays, which make no cell and aren't part of one.
pub fn first_row(text: Str, separators: [Text]) -> List<Cell> {
  from text

  var row = List<Cell>(), rest = text
  loop {
    cell = first(rest, separators)
    row.push(cell)
    rest = cell.rest
    if cell.separator is none { break }
  }

  while row is [.., before, last]
      and is_stray(before.separator else "")
      and ends_its_line(last.written) {
    row.pop()
  }

  written = unicode.split_suffix_where(row[row.size - 1].written, is_edge).0
  row[row.size - 1] = Cell { written, separator: none, rest }
  row
}

pub fn is_stray(separator: Str) -> Bool { separator == "\t" or separator == ";" }

// What may be at either end of a line without being part of it.
fn is_edge(c: Char) -> Bool { is_padding(c) or c == '\t' or c == ';' }

fn ends_its_line(text: Str) -> Bool {
  rest = unicode.split_prefix_where(text, is_edge).1
  rest.is_empty() or rest.starts_with("\n")
}

// Cuts after the last of the tabs and semicolons that `text` begins with. The spaces after that may
// be part of a separator.
pub fn split_leading_strays(text: Str) -> (Str, Str) {
  edge = unicode.split_prefix_where(text, is_edge).0
  strays = unicode.split_suffix_where(edge, is_padding).0
  (strays, text[strays.size..])
}

fn cut(text: Str, start: Size, separators: [Text]) -> Cell {
  from text

  for at in start..text.size {
    if text[at] == '\n' {
      return Cell { written: text[..at], separator: none, rest: text[at + 1..] }
    }

    for separator in separators {
      end = at + separator.size
      if text.bytes[at..].starts_with(separator) {
        return Cell { written: text[..at], separator: text[at..end], rest: text[end..] }
      }
    }
  }

  Cell { written: text, separator: none, rest: "" }
}

// If `text` opens with a quote, the size up to and including the next one that isn't doubled.
fn quoted_size(text: Str) -> Size? {
  var rest = try skip_padding(text).strip_prefix(`"`)
  loop {
    after = try rest.cut('"').1
    rest = after.strip_prefix(`"`) else return text.size - after.size
  }
}

pub fn Cell.text(self) -> Text {
  whole = trimmed(@written)
  inner = whole.strip_prefix(`"`)?.strip_suffix(`"`) else return whole
  trimmed(inner.replace(`""`, `"`).replace("\r\n", " ").replace("\n", " "))
}

pub fn quoted(text: Str) -> Text { `"` + text.replace(`"`, `""`) + `"` }

// A quote that's left open could be closed on a later line, and swallow the rows between. One that
// follows a letter can't open a cell, and ends the search for any that did.
pub fn may_leave_a_quote_open(line: Str) -> Bool {
  (before, some(_)) = line.cut_last('"') else return false
  unicode.split_suffix_where(before, unicode.is_letter).1.is_empty()
}

// Emails leave zero-width spaces and marks of direction about, which `unicode.trim` would keep.
fn is_invisible(c: Char) -> Bool { c.is_space() or unicode.category(c) == :format }

fn is_padding(c: Char) -> Bool { is_invisible(c) and c != '\t' and c != '\n' }

pub fn skip_padding(text: Str) -> Str { unicode.split_prefix_where(text, is_padding).1 }

pub fn trimmed(text: Str) -> Str { unicode.trim_where(text, is_invisible) }
